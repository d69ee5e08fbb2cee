import ./quantities { PerQuantity }
import ./samples { minutes, one_column, sensor, steady_basin }
import ./series { Fault }

fn faulty(flow: Fault? = none, ph: Fault? = none) -> Cause {
  :sensors(PerQuantity { flow, level: none, temperature: none, ph, residual: none })
}

fn gaps_of(basin: Basin, period: Period, off: [Period] = []) -> List<Gap> {
  find(basin, one_column(), period, TimeSet(off))
}

test "fresh sensors leave no gaps" { expect gaps_of(steady_basin(), minutes(0, 60)).is_empty() }

test "a gap isn't split by other sensors' readings, but is when its cause changes" {
  var basin = steady_basin()
  basin.sensors.ph = sensor([(20, 7)])
  basin.sensors.flow = sensor([(-50, 600), (30, 600)])
  basin.sensors.residual = sensor([(0, 1), (5, 2), (25, 1)])
  expect gaps_of(basin, minutes(0, 60)) == [
    Gap { period: minutes(0, 10), cause: faulty(ph: :missing) },
    Gap { period: minutes(10, 20), cause: faulty(flow: :stale, ph: :missing) },
    Gap { period: minutes(20, 30), cause: faulty(flow: :stale) },
  ]
}

test "separate gaps with one cause stay separate, and are cut off at the period's ends" {
  var basin = steady_basin()
  basin.sensors.flow = sensor([(0, 0), (10, 600), (20, 0)])
  expect gaps_of(basin, minutes(5, 30)) == [
    Gap { period: minutes(5, 10), cause: :no_flow },
    Gap { period: minutes(20, 30), cause: :no_flow },
  ]
}

test "off time is cut out of a gap for no flow, but not out of one for a sensor" {
  var basin = steady_basin()
  basin.sensors.flow = sensor([(0, 0), (50, 600)])
  basin.sensors.ph = sensor([(-30, 7), (45, 7)])
  expect gaps_of(basin, minutes(0, 60), off: [minutes(10, 20), minutes(25, 40)]) == [
    Gap { period: minutes(0, 10), cause: :no_flow },
    Gap { period: minutes(20, 25), cause: :no_flow },
    Gap { period: minutes(30, 45), cause: faulty(ph: :stale) },
    Gap { period: minutes(45, 50), cause: :no_flow },
  ]
}
