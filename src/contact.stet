// Works out contact time and CT from a basin's dimensions. Whatever is rounded is rounded down.
import ./measured { Measured }
import ./quantities { Ct, Flow, Level, Number, Residual, max_ct }

pub type Length = Number where 0 < it <= 1000  // m
pub type BafflingFactor = Number where 0 < it <= 1
pub type Area = Number where 0 <= it <= 1_000_000  // m²

// A basin with vertical walls.
pub data Tank {
  floor_area: Area,
  depth: Length,
  baffling_factor: BafflingFactor,
  least_flow: Flow = 0,  // less than this counts as none, since a dead meter may not read 0
}

const million = 1_000_000            // the units in a Number of 1
const pi_billionths = 3_141_592_653  // rounded down

pub fn rectangle_area(length: Length, width: Length) -> Area {
  claim result.units * million <= length.units * width.units < (result.units + 1) * million

  Number.units(length.units * width.units / million)
}

// π to 20 places, rounded down, times 10²⁰. Only claims use it, so it checks `pi_billionths`.
const pi_digits: i128 = 314_159_265_358_979_323_846

pub fn circle_area(diameter: Length) -> Area {
  // The result is never above π × diameter² ÷ 4. It's short of that by less than a billionth, and
  // its last place.
  claim result.units * 4 * million * 100_000_000_000_000_000_000
    <= diameter.units * diameter.units * pi_digits
  claim (result.units + 1) * 4 * million * 100_000_000_000 * 1_000_000_001
    > diameter.units * diameter.units * (pi_digits + 1)

  square = i128(diameter.units) * diameter.units
  Number.units(Int(square * pi_billionths / (4 * million * 1_000_000_000)))
}

pub fn Tank.has_flow(self, flow: Number) -> Bool { flow > 0 and flow >= @least_flow }

// Whether `ct` is at most residual × volume ÷ flow × factor, with the flow per minute. It's
// multiplied out, so nothing is rounded.
pub spec fn Tank.achieves(self, ct: Ct, level: Level, flow: Flow, residual: Residual) -> Bool {
  volume = @floor_area.units * level.units
  ct.units * flow.units * million * million <= residual.units * volume * 60 * @baffling_factor.units
}

// The same for readings that haven't been rounded, whose units are a tenth the size.
pub spec fn Tank.achieves_as_logged(
  self,
  ct: Ct,
  level: Measured,
  flow: Measured,
  residual: Measured,
) -> Bool {
  volume = @floor_area.units * level.units
  ct.units * flow.units * million * million * 10
    <= residual.units * volume * 60 * @baffling_factor.units
}

// A trickle's CT stops at `max_ct`, which no table entry can be above.
pub fn Tank.ct(self, level: Level, flow: Flow, residual: Residual) -> Ct {
  proved require flow > 0 and flow >= @least_flow

  // The result reaches just the table entries that the exact CT does.
  claim every needed: Ct {
    (needed <= result) == @achieves(needed, level, flow, residual)
  }

  volume = i128(@floor_area.units) * level.units
  exposure = volume * residual.units * 60 * @baffling_factor.units
  Number.units(Int(min(exposure / (i128(flow.units) * million * million), i128(max_ct.units))))
}

// Whether `minutes` is volume ÷ flow × factor, with the flow per minute, rounded down.
pub spec fn Tank.is_contact_time(self, minutes: Number, level: Level, flow: Flow) -> Bool {
  held = @floor_area.units * level.units * 60 * @baffling_factor.units
  passing = flow.units * million
  0 <= minutes <= max_ct
    and minutes.units * passing <= held
    and (minutes == max_ct or held < (minutes.units + 1) * passing)
}

pub fn Tank.contact_minutes(self, level: Level, flow: Flow) -> Number {
  proved require flow > 0 and flow >= @least_flow
  claim @is_contact_time(result, level, flow)

  @ct(level, flow, residual: 1)
}

// More water rushing through, less held back or weaker disinfectant never raises the CT.
pub proof fn worse_water_never_raises_ct(
  tank: Tank,
  level: Level,
  flow: Flow,
  residual: Residual,
  lower_level: Level,
  higher_flow: Flow,
  lower_residual: Residual,
) {
  require lower_level <= level, 0 < flow <= higher_flow, lower_residual <= residual
  require flow >= tank.least_flow

  claim tank.ct(lower_level, higher_flow, lower_residual) <= tank.ct(level, flow, residual)
}

pub proof fn rounding_adds_no_ct(
  tank: Tank,
  level: Level,
  flow: Flow,
  residual: Residual,
  logged_level: Measured,
  logged_flow: Measured,
  logged_residual: Measured,
) {
  require measured.excess(logged_level, level) >= 0, measured.excess(logged_residual, residual) >= 0
  require measured.excess(logged_flow, flow) <= 0, flow > 0, flow >= tank.least_flow

  claim tank.achieves_as_logged(
    tank.ct(level, flow, residual),
    logged_level,
    logged_flow,
    logged_residual,
  )

  prove residual.units * level.units * 100 <= logged_residual.units * logged_level.units
}
