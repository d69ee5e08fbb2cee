import time
import ./basin { Basin }
import ./day
import ./quantities { RequiredCredit }
import ./samples { minute, minutes, one_column, sensor, steady_basin }
import ./time_set { TimeSet }

// The day is cut down to its first hour, which the samples cover.
fn report_of(basins: [Basin], listed: [Period] = [], required: RequiredCredit? = none) -> Text {
  period = Period { from: minute(0), until: minute(60) }
  full(
    day.rate(time.date(minute(0)), period, basins, one_column(), TimeSet(listed), required),
    zone.Zone.new_utc(),
  )
}

test "a day with no gaps shows its worst moment, with the CT rounded down" {
  var basin = steady_basin()
  basin.sensors.residual = sensor([(0, 2), (30, 1.9999)])
  expect report_of([basin]) == """
    1970-01-01  credit 1, worst at 00:30:00 UTC, no gaps

      basin      flow m³/h  level m  °C  pH  residual mg/L  contact min     CT  credit
      clearwell        600        4  10   7         1.9999        40.00  79.99       1


    """
}

test "each gap is shown with its cause" {
  var basin = steady_basin()
  basin.sensors.flow = sensor([(5, 0), (10, 600)])
  basin.sensors.level = sensor([(0, 4), (20, 6), (25, 4)])
  basin.sensors.ph = sensor([(5, 7), (50, 9)])
  expect report_of([basin]) == """
    1970-01-01  credit 0, worst at 00:00:00 UTC, 4 gaps

      basin      flow m³/h  level m  °C       pH  residual mg/L  contact min  CT  credit
      clearwell    missing        4  10  missing              1            -   -       0

      gap in     from          until          length  cause
      clearwell  00:00:00 UTC  00:05:00 UTC  0:05:00  flow missing, pH missing
      clearwell  00:05:00 UTC  00:10:00 UTC  0:05:00  no flow
      clearwell  00:20:00 UTC  00:25:00 UTC  0:05:00  level above the basin's depth
      clearwell  00:50:00 UTC  end of day    0:10:00  temperature or pH outside the table


    """
}

test "off time is left out of the credit and the gaps, and is listed last" {
  var basin = steady_basin()
  basin.sensors.flow = sensor([(0, 0), (10, 600), (45, 0)])
  expect report_of([basin], listed: [minutes(-5, 15), minutes(40, 70)]) == """
    1970-01-01  credit 1, worst at 00:10:00 UTC, no gaps, off for 0:25:00

      basin      flow m³/h  level m  °C  pH  residual mg/L  contact min     CT  credit
      clearwell        600        4  10   7              1        40.00  40.00       1

      plant  from          until          length  lowest
      off    00:00:00 UTC  00:10:00 UTC  0:10:00       -
      off    00:45:00 UTC  end of day    0:15:00       -


    """
}

test "a day that's wholly off has no credit and no table of basins" {
  var basin = steady_basin()
  basin.sensors.flow = sensor([(0, 0)])
  expect report_of([basin], listed: [minutes(0, 60)]) == """
    1970-01-01  off all day, no gaps

      plant  from          until        length  lowest
      off    00:00:00 UTC  end of day  1:00:00       -


    """
}

test "a day that reaches the required credit is met" {
  expect report_of([steady_basin()], required: 1)
    == report_of([steady_basin()]).replace("no gaps", "no gaps, met")
}

test "off and short time are listed together, in time order" {
  var basin = steady_basin()
  basin.sensors.flow = sensor([(0, 600), (10, 0), (20, 600), (30, 300), (45, 600)])
  expect report_of([basin], listed: [minutes(5, 25)], required: 1.5) == """
    1970-01-01  credit 1, worst at 00:00:00 UTC, no gaps, off for 0:10:00, short for 0:35:00

      basin      flow m³/h  level m  °C  pH  residual mg/L  contact min     CT  credit
      clearwell        600        4  10   7              1        40.00  40.00       1

      plant  from          until          length  lowest
      short  00:00:00 UTC  00:10:00 UTC  0:10:00       1
      off    00:10:00 UTC  00:20:00 UTC  0:10:00       -
      short  00:20:00 UTC  00:30:00 UTC  0:10:00       1
      short  00:45:00 UTC  end of day    0:15:00       1


    """
}

test "a part of a second is shown" {
  expect clock(minute(0) - 750ms, zone.Zone.new_utc()) == "23:59:59.25 UTC"
  expect length(25h + 1us) == "25:00:00.000001"
}
