Verdict: allowed

Excesses
  Front setback from boundary 1 (older floor): protected
    2 m short: measured 1 m, minimum 3 m
    Floors: 1F
    Rule: Sample §14 (R3-front)

Limits that are met
  Counted floor area                         156 m²  maximum 450 m²  Sample §10 (R3-area)
  Ground covered                             84 m²   maximum 90 m²   Sample §10 (R3-coverage)
  Height                                     6.5 m   maximum 15 m    Sample §11 (R3-height)
  Front setback from boundary 1 (new floor)  3 m     minimum 3 m     Sample §14 (R3-front)
  Side setback from boundary 2               2 m     minimum 1.5 m   Sample §16 (R3-side)
  Side setback from boundary 4               2 m     minimum 1.5 m   Sample §16 (R3-side)
  Rear setback from boundary 3               5 m     minimum 2.5 m   Sample §15 (R3-rear)

Floor area in m²
  Floor  Use   Counted  Exempt
  1F     home       84       0
  2F     home       72       0
  Total            156       0

Land, 200 m² in all
  住三  200 m²

Boundaries
  1  front  (0, 0) to (10, 0)    青田街, 8 m wide
  2  side   (10, 0) to (10, 20)
  3  rear   (10, 20) to (0, 20)
  4  side   (0, 20) to (0, 0)
