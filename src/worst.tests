import ./samples { minute, minutes, one_column, steady_basin, with_residuals }
import ./series { Reading, Series }

fn worst_of(basins: [Basin], from: Int, until: Int, off: [Period] = []) -> Worst? {
  worst_moment(basins, one_column(), minutes(from, until), TimeSet(off))
}

test "the basins' own best or worst moments are never added together" {
  first = with_residuals([(0, 3), (20, 1), (40, 2)])
  second = with_residuals([(0, 1), (20, 3), (40, 1)])
  expect worst_of([first, second], 0, 40) == Worst { at: minute(0), credit: 4 }
  expect worst_of([first, second], 0, 60) == Worst { at: minute(40), credit: 3 }
}

test "a dip of a microsecond counts" {
  var basin = steady_basin()
  basin.sensors.residual = Frozen.of(
    Series(
      [
        Reading { at: minute(0), status: :good(3) },
        Reading { at: minute(9), status: :good(1) },
        Reading { at: minute(9) + 1us, status: :good(3) },
      ],
      stale_after: 1h,
    )
  )
  expect worst_of([basin], 0, 60) == Worst { at: minute(9), credit: 1 }
}

test "the worst moment may be one with no reading, and the other basin still earns then" {
  lapsing = with_residuals([(-30, 3), (31, 3)])
  expect worst_of([lapsing, steady_basin()], 0, 60) == Worst { at: minute(30), credit: 1 }
}

test "a reading carries into the period, and one at its end belongs to the next" {
  basin = with_residuals([(0, 2), (30, 1)])
  expect worst_of([basin], 10, 30) == Worst { at: minute(10), credit: 2 }
}

test "off time is left out, and the moment that it ends counts" {
  basin = with_residuals([(0, 0), (10, 3), (20, 1), (40, 2)])
  expect worst_of([basin], 0, 60, off: [minutes(0, 10), minutes(20, 30)])
    == Worst { at: minute(30), credit: 1 }
  expect worst_of([basin], 0, 60, off: [minutes(0, 40)]) == Worst { at: minute(40), credit: 2 }
  expect worst_of([basin], 0, 60, off: [minutes(0, 60)]) is none
}
