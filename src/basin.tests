import ./samples { minute, one_column, sensor, steady_basin, with_residuals }

test "readings with different timestamps are used together while all are fresh" {
  var basin = steady_basin()
  basin.sensors.flow = sensor([(0, 600), (7, 300)])
  basin.sensors.residual = sensor([(0, 1), (11, 1.6)])
  expect basin.outcome(one_column(), minute(6)) == :rated(40, 1)
  expect basin.outcome(one_column(), minute(7)) == :rated(80, 2)
  expect basin.outcome(one_column(), minute(11)) == :rated(128, 3)
  expect basin.next_change(minute(7), limit: minute(99)) == minute(11)
}

test "each sensor that's at fault is named" {
  var basin = steady_basin()
  basin.sensors.level = sensor([(-60, 4)])
  basin.sensors.ph = sensor([])
  expect basin.outcome(one_column(), minute(0)) == :gap(:sensors(PerQuantity {
    flow: none,
    level: :stale,
    temperature: none,
    ph: :missing,
    residual: none,
  }))
}

test "an impossible reading is a fault" {
  var basin = steady_basin()
  basin.sensors.flow = sensor([(0, -0.000001)])
  basin.sensors.residual = sensor([(0, 9999)])
  expect basin.outcome(one_column(), minute(0)) == :gap(:sensors(PerQuantity {
    flow: :invalid,
    level: none,
    temperature: none,
    ph: none,
    residual: :invalid,
  }))
}

test "standing water earns nothing" {
  var basin = steady_basin()
  basin.sensors.flow = sensor([(0, 0)])
  expect basin.outcome(one_column(), minute(0)) == :gap(:no_flow)
}

test "a flow below the least is no flow, unless a sensor is at fault too" {
  var basin = steady_basin()
  basin.tank.least_flow = 600
  basin.sensors.flow = sensor([(0, 600), (1, 599.9999995), (3, -0.0000005)])
  basin.sensors.level = sensor([(0, 4), (2, 6)])
  expect basin.outcome(one_column(), minute(0)) == :rated(40, 1)
  expect basin.outcome(one_column(), minute(each(1, 2))) == :gap(:no_flow)
  expect basin.outcome(one_column(), minute(3))
    is :gap(:sensors(PerQuantity { flow: :invalid, .. }))
}

test "a level above the basin's depth earns nothing" {
  var basin = steady_basin()
  basin.sensors.level = sensor([(0, 5), (1, 5.000001)])
  expect basin.outcome(one_column(), minute(0)) == :rated(50, 1)
  expect basin.outcome(one_column(), minute(1)) == :gap(:overfull)
}

test "a long level is too high for one basin, and is rounded down for a deeper one" {
  var basin = steady_basin()
  basin.sensors.level = sensor([(0, 5.0000005)])
  expect basin.outcome(one_column(), minute(0)) == :gap(:overfull)
  basin.tank.depth = 8
  expect basin.outcome(one_column(), minute(0)) == :rated(50, 1)
}

test "water that the table doesn't cover earns nothing" {
  var basin = steady_basin()
  basin.sensors.temperature = sensor([(0, 11)])
  expect basin.outcome(one_column(), minute(0)) == :gap(:outside_table)
}

// It has one reading, at minute 0.
fn sensor_showing(status: Status<Measured>) -> Frozen<Series> {
  Frozen.of(Series([Reading { at: minute(0), status }], stale_after: 1h))
}

// Each is at fault at minute 0.
fn faulty_analyzers() -> List<(Frozen<Series>, Fault)> {
  [
    (sensor([]), :missing),
    (sensor([(1, 2)]), :missing),
    (sensor_showing(:bad(:missing)), :missing),
    (sensor([(-60, 2)]), :stale),
    (sensor([(-60, -9999)]), :stale),
    (sensor([(0, -0.0000005)]), :invalid),
    (sensor([(0, 100.0000005)]), :invalid),
    (sensor_showing(:bad(:invalid)), :invalid),
    (sensor([(0, 2), (0, 3)]), :conflicting),
    (sensor_showing(:bad(:ambiguous)), :ambiguous),
  ]
}

test "a good residual is used, even if it's 0, whether the backup is higher, lower or at fault" {
  (residual, expected) = each((Measured(0), Outcome.rated(0, 0)), (2, :rated(80, 2)))
  var basin = with_residuals([(0, residual)])
  basin.backup_residual = sensor([(0, each(3, 1, -9999))])
  expect basin.outcome(one_column(), minute(0)) == expected
}

test "the backup's earlier reading is used, rounded down, just if the usual one is missing or stale" {
  (usual, fault) = each(faulty_analyzers())
  var basin = steady_basin()
  basin.sensors.residual = usual
  basin.backup_residual = sensor([(-59, 1.9999995)])
  outcome = basin.outcome(one_column(), minute(0))
  if fault is :missing | :stale {
    expect outcome == :rated(79.99996, 1)
  } else {
    expect outcome is :gap(:sensors(faults)) and faults.residual == fault
  }
}

test "while both analyzers are at fault, the gap has the usual one's cause" {
  (usual, fault) = each(faulty_analyzers())
  var basin = steady_basin()
  basin.sensors.residual = usual
  basin.backup_residual = each(faulty_analyzers()).0
  expect basin.outcome(one_column(), minute(0)) == :gap(:sensors(PerQuantity {
    flow: none,
    level: none,
    temperature: none,
    ph: none,
    residual: fault,
  }))
}

test "a backup doesn't stand in for any other sensor" {
  var basin = with_residuals([])
  basin.sensors.ph = sensor([])
  basin.backup_residual = sensor([(0, 7)])
  expect basin.outcome(one_column(), minute(0))
    is :gap(:sensors(PerQuantity { ph: :missing, residual: none, .. }))
}

test "the outcome may change when the backup logs or goes stale" {
  var basin = with_residuals([])
  basin.backup_residual = sensor([(-50, 1), (25, 2)])
  expect basin.next_change(minute(0), limit: minute(99)) == minute(10)
  expect basin.next_change(minute(10), limit: minute(99)) == minute(25)
}
