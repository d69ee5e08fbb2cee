2027-01-04  credit 2, worst at 08:00:00 CST, no gaps

  basin         flow m³/h  level m    °C   pH  residual mg/L  contact min     CT  credit
  contact tank        900        4  11.2  7.4            1.8        26.66  48.00       1
  clearwell           900        6  11.2  7.4            1.5        37.69  56.54       1

2027-01-05  credit 1, worst at 11:50:00 CST, 1 gap

  basin         flow m³/h  level m    °C   pH  residual mg/L  contact min     CT  credit
  contact tank        800        4  12.1  7.5            1.9        30.00  57.00       1
  clearwell           800        6  12.1  7.5          stale        42.41      -       0

  gap in     from          until          length  cause
  clearwell  11:50:00 CST  15:50:00 CST  4:00:00  residual stale

