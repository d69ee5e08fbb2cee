import ./samples { minute, one_column, sensor, steady_basin }

test "readings with different timestamps are used together while all are fresh" {
  var basin = steady_basin()
  basin.sensors.flow = sensor([(0, 600), (7, 300)])
  basin.sensors.residual = sensor([(0, 1), (11, 1.6)])
  expect basin.outcome(one_column(), minute(6)) == :rated(40, 1)
  expect basin.outcome(one_column(), minute(7)) == :rated(80, 2)
  expect basin.outcome(one_column(), minute(11)) == :rated(128, 3)
  expect basin.next_change(minute(7), limit: minute(99)) == minute(11)
}

test "each sensor that's at fault is named" {
  var basin = steady_basin()
  basin.sensors.level = sensor([(-60, 4)])
  basin.sensors.ph = sensor([])
  expect basin.outcome(one_column(), minute(0)) == :gap(:sensors(PerQuantity {
    flow: none,
    level: :stale,
    temperature: none,
    ph: :missing,
    residual: none,
  }))
}

test "an impossible reading is a fault" {
  var basin = steady_basin()
  basin.sensors.flow = sensor([(0, -0.000001)])
  basin.sensors.residual = sensor([(0, 9999)])
  expect basin.outcome(one_column(), minute(0)) == :gap(:sensors(PerQuantity {
    flow: :invalid,
    level: none,
    temperature: none,
    ph: none,
    residual: :invalid,
  }))
}

test "standing water earns nothing" {
  var basin = steady_basin()
  basin.sensors.flow = sensor([(0, 0)])
  expect basin.outcome(one_column(), minute(0)) == :gap(:no_flow)
}

test "a flow below the least is no flow, unless a sensor is at fault too" {
  var basin = steady_basin()
  basin.tank.least_flow = 600
  basin.sensors.flow = sensor([(0, 600), (1, 599.9999995), (3, -0.0000005)])
  basin.sensors.level = sensor([(0, 4), (2, 6)])
  expect basin.outcome(one_column(), minute(0)) == :rated(40, 1)
  expect basin.outcome(one_column(), minute(each(1, 2))) == :gap(:no_flow)
  expect basin.outcome(one_column(), minute(3))
    is :gap(:sensors(PerQuantity { flow: :invalid, .. }))
}

test "a level above the basin's depth earns nothing" {
  var basin = steady_basin()
  basin.sensors.level = sensor([(0, 5), (1, 5.000001)])
  expect basin.outcome(one_column(), minute(0)) == :rated(50, 1)
  expect basin.outcome(one_column(), minute(1)) == :gap(:overfull)
}

test "a long level is too high for one basin, and is rounded down for a deeper one" {
  var basin = steady_basin()
  basin.sensors.level = sensor([(0, 5.0000005)])
  expect basin.outcome(one_column(), minute(0)) == :gap(:overfull)
  basin.tank.depth = 8
  expect basin.outcome(one_column(), minute(0)) == :rated(50, 1)
}

test "water that the table doesn't cover earns nothing" {
  var basin = steady_basin()
  basin.sensors.temperature = sensor([(0, 11)])
  expect basin.outcome(one_column(), minute(0)) == :gap(:outside_table)
}
