Verdict: allowed

Limits that are met
  Counted floor area             330.8 m²  maximum 360 m²  Sample §25 (C2-area)
  Ground covered                 60 m²     maximum 65 m²   Sample §25 (C2-coverage)  drawn 84.2 m², allowance Sample §70 (overhang), allowance Sample §71 (walkway)
  Height                         12.6 m    maximum 18 m    Sample §26 (C2-height)    drawn 18.6 m, allowance Sample §72 (rooftop)
  Front setback from boundary 1  3.64 m    minimum 3.64 m  Sample §27 (C2-front)     drawn 0 m, allowance Sample §71 (walkway)
  Rear setback from boundary 3   4.36 m    minimum 4 m     Sample §28 (C2-rear)      drawn 3.16 m, allowance Sample §70 (overhang)

Floor area in m²
  Floor  Use      Counted  Exempt
  1F     arcade      18.2       0
  1F     shop          60       0
  2F     home        78.2       0
  2F     balcony        6       0
  3F     home        78.2       0
  4F     home        78.2       0
  5F     stairs        12       0
  Total             330.8       0

Land, 100 m² in all
  商二  100 m²

Boundaries
  1  front  (0, 0) to (5, 0)    迪化街, 8 m wide
  2  side   (5, 0) to (5, 20)
  3  rear   (5, 20) to (0, 20)
  4  side   (0, 20) to (0, 0)
