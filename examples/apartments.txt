Verdict: prohibited

Excesses
  Side setback from boundary 4: prohibited
    0.5 m short: measured 1 m, minimum 1.5 m
    Floors: 3F
    Rule: Sample §16 (R3-side)
  Floor used as restaurant: needs special permission
    28 m² over: measured 28 m², maximum 0 m²
    Floors: 1F
    Rule: Sample §5 (住三)

Limits that are met
  Counted floor area             637.6 m²  maximum 1830 m²  Sample §10 (R3-area); Sample §25 (C2-area)
  Counted floor area in 住三     175.6 m²  maximum 630 m²   Sample §10 (R3-area)
  Counted floor area in 商二     462 m²    maximum 1200 m²  Sample §25 (C2-area)
  Ground covered                 254 m²    maximum 321 m²   Sample §10 (R3-coverage); Sample §25 (C2-coverage)
  Height                         10.6 m    maximum 15 m     Sample §11 (R3-height)
  Height                         10.6 m    maximum 28.5 m   Sample §26 (C2-height)
  Height                         10.6 m    maximum 24 m     Sample §80 (airport-height)
  Front setback from boundary 1  15 m      minimum 3 m      Sample §14 (R3-front)
  Front setback from boundary 2  4 m       minimum 1 m      Sample §14 (R3-lane)
  Front setback from boundary 1  4 m       minimum 3.64 m   Sample §27 (C2-front)
  Front setback from boundary 2  4 m       minimum 3.64 m   Sample §27 (C2-front)
  Rear setback from boundary 3   6.069 m   minimum 2.5 m    Sample §15 (R3-rear)

Public space
  plaza: 80 m² is open, and it relaxes C2-area by 120 m². Sample §79

Floor area in m²
  Floor  Use         Counted  Exempt
  1F     restaurant      182       0
  2F     home            224       0
  3F     home            224       0
  3F     balcony         7.6    22.4  Sample §61 (balcony)
  B1     parking           0     450  Sample §60 (garage)
  Total                637.6   472.4

Land, 580 m² in all
  住三 + airport  280 m²
  商二 + airport  300 m²

Boundaries
  1  front  (0, 0) to (20, 0)    和平路, 15 m wide
  2  front  (20, 0) to (20, 30)  和平路12巷, 6 m wide
  3  rear   (20, 30) to (0, 28)
  4  side   (0, 28) to (0, 0)
