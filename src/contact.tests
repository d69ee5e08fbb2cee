const clearwell = Tank { floor_area: 200, depth: 5, baffling_factor: 0.5 }

test "800 m³ at 600 m³/h is 80 minutes, which baffling halves" {
  expect clearwell.contact_minutes(4, 600) == 40
  expect clearwell.ct(4, 600, 1.2) == 48
}

test "a CT is rounded down, and only once" {
  expect clearwell.contact_minutes(4, 900) == 26.666666
  expect clearwell.ct(4, 900, 1.5) == 40
}

test "an empty basin, or one with no residual, has no CT" {
  expect clearwell.ct(0, 600, 1.2) == 0
  expect clearwell.ct(4, 600, 0) == 0
}

test "the largest basin doesn't overflow at the smallest flow" {
  lake = Tank { floor_area: rectangle_area(1000, 1000), depth: 1000, baffling_factor: 1 }
  expect lake.ct(1000, 0.000001, 100) == max_ct
}

test circle_area {
  2    => 3.141592
  20   => 314.159265
  1000 => 785398.16325
}
