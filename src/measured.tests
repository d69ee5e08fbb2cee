// The basin is 5 m deep, and its least flow is 50.
fn rounded(reading: Measured, quantity: Quantity) -> Number? {
  round(reading, quantity, depth: 5, least_flow: 50)
}

test rounded {
  600.0000005, :flow       => 600.000001
  50, :flow                => 50
  49.9999995, :flow        => 49.999999
  0.0099995, :flow         => 0.01
  3.9999995, :level        => 3.999999
  4.9999995, :level        => 4.999999
  5, :level                => 5
  5.0000005, :level        => 5.000001
  0.0000005, :residual     => 0
  7.0000005, :ph           => 7.000001
  6.9999995, :ph           => 6.999999
  -0.0000005, :temperature => -0.000001
}

test "a reading just outside its range isn't rounded into it" {
  expect rounded(-0.0000005, each(Quantity.flow, :level, :ph, :residual)) is none
  expect rounded(100.0000005, each(Quantity.temperature, :residual)) is none
  expect rounded(-100.0000005, :temperature) is none
  expect rounded(1_000_000_000.0000005, :flow) is none
  expect rounded(1000.0000005, :level) is none
  expect rounded(14.0000005, :ph) is none
}
