import ./quantities { Number }
import ./samples { minute, minutes, one_column, steady_basin, with_residuals }

fn in_first_hour(basins: [Basin], required: RequiredCredit, off: [Period] = []) -> List<Shortfall> {
  find(basins, one_column(), minutes(0, 60), TimeSet(off), required)
}

fn shortfall(from: Int, until: Int, worst_at: Int, credit: Number) -> Shortfall {
  Shortfall { period: minutes(from, until), worst: Worst { at: minute(worst_at), credit } }
}

test "equal is enough, and a millionth less isn't" {
  expect in_first_hour([steady_basin()], required: 1).is_empty()
  expect in_first_hour([steady_basin()], required: 1.000001) == [shortfall(0, 60, 0, 1)]
}

test "a stretch runs on while the total changes, and has its own lowest" {
  basin = with_residuals([(0, 3), (10, 2), (15, 1), (20, 2), (25, 3), (50, 2)])
  expect in_first_hour([basin], required: 3) == [shortfall(10, 25, 15, 1), shortfall(50, 60, 50, 2)]
}

test "off time isn't short, and cuts a stretch in two" {
  basin = with_residuals([(0, 1), (20, 0), (30, 2)])
  expect in_first_hour([basin], required: 3, off: [minutes(20, 30)])
    == [shortfall(0, 20, 0, 1), shortfall(30, 60, 30, 2)]
  expect in_first_hour([basin], required: 3, off: [minutes(0, 60)]).is_empty()
}

test "during one basin's gap, the others may still meet the requirement" {
  basins = [with_residuals([(-30, 3), (40, 3)]), steady_basin()]
  expect in_first_hour(basins, required: 1).is_empty()
  expect in_first_hour(basins, required: 2) == [shortfall(30, 40, 30, 1)]
}
