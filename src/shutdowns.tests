import ./measured { Measured }
import ./quantities { Flow }
import ./samples { minutes, sensor, steady_basin }

fn with_flows(flows: [(Int, Measured)], least_flow: Flow = 0) -> Basin {
  var basin = steady_basin()
  basin.tank.least_flow = least_flow
  basin.sensors.flow = sensor(flows)
  basin
}

fn off_in_first_hour(basins: [Basin], listed: [Period]) -> List<Period> {
  off_time(basins, TimeSet(listed), minutes(0, 60)).periods
}

test "the plant is off only while the time is listed and the flow has stopped" {
  basin = with_flows([(0, 600), (10, 0), (15, 0), (20, 600), (30, 0)])
  expect off_in_first_hour([basin], []).is_empty()
  expect off_in_first_hour([basin], [minutes(5, 25), minutes(40, 90)])
    == [minutes(10, 20), minutes(40, 60)]
}

test "every basin has to show no flow, each by its own least" {
  flows: List<(Int, Measured)> = [(0, 49), (10, 20), (20, 19.9999995), (30, 0)]
  expect off_in_first_hour([with_flows(flows, 50), with_flows(flows, 20)], [minutes(0, 60)])
    == [minutes(20, 60)]
  expect off_in_first_hour([with_flows(flows, 50), steady_basin()], [minutes(0, 60)]).is_empty()
}

test "with no least flow, the slightest trickle counts as running" {
  expect off_in_first_hour([with_flows([(0, 0.0000005), (30, 0)])], [minutes(0, 60)])
    == [minutes(30, 60)]
}

test "a meter that's stale, invalid, conflicting or missing doesn't show that the flow stopped" {
  faulty = with_flows([(-50, 0), (20, -0.0000005), (30, 0), (30, 1), (40, 0)], least_flow: 50)
  expect off_in_first_hour([faulty], [minutes(0, 60)]) == [minutes(0, 10), minutes(40, 60)]
  expect off_in_first_hour([with_flows([])], [minutes(0, 60)]).is_empty()
}

test "a fault in another sensor doesn't keep the plant on" {
  var basin = with_flows([(0, 0)])
  basin.sensors.residual = sensor([])
  expect off_in_first_hour([basin], [minutes(0, 60)]) == [minutes(0, 60)]
}
