// The numbers that the program works with. All are exact decimals, so a reading that equals a table
// entry is seen to equal it. Each range is far wider than any plant needs, and keeps the arithmetic
// from overflowing.

pub type Number = Decimal(6)

pub const max_ct: Number = 1_000_000_000_000

pub type Flow = Number where 0 <= it <= 1_000_000_000  // m³/h
pub type Level = Number where 0 <= it <= 1000          // m above the basin's floor
pub type Residual = Number where 0 <= it <= 100        // mg/L
pub type Temperature = Number where -100 <= it <= 100  // °C
pub type Ph = Number where 0 <= it <= 14
pub type Ct = Number where 0 <= it <= max_ct    // residual times contact time, in mg·min/L
pub type Credit = Number where 0 <= it <= 1000  // logs of inactivation

// The least that a permit lets the basins earn together.
pub type RequiredCredit = Number where 0 < it <= 1000, "must be more than 0 and at most 1000"

// What a basin's sensors measure.
pub table Quantity | label: Str {
  flow             | "flow"
  level            | "level"
  temperature      | "temperature"
  ph               | "pH"
  residual         | "residual"
}

pub fn Quantity.allows(self, value: Number) -> Bool {
  match self {
    :flow => Flow.of(value) is not none
    :level => Level.of(value) is not none
    :temperature => Temperature.of(value) is not none
    :ph => Ph.of(value) is not none
    :residual => Residual.of(value) is not none
  }
}

pub data PerQuantity<T> { flow: T, level: T, temperature: T, ph: T, residual: T }

pub fn PerQuantity.get(self, quantity: Quantity) -> read T {
  match quantity {
    :flow => @flow
    :level => @level
    :temperature => @temperature
    :ph => @ph
    :residual => @residual
  }
}

pub fn PerQuantity.map<T, U>(self, f: fn(T) -> U) -> PerQuantity<U> {
  PerQuantity {
    flow: f(@flow),
    level: f(@level),
    temperature: f(@temperature),
    ph: f(@ph),
    residual: f(@residual),
  }
}

// The claims about sensors all go through `get`, so they'd miss a slip in it.
pub proof fn each_quantity_has_its_own_field(values: PerQuantity<Int>) {
  claim values.get(:flow) == values.flow, values.get(:level) == values.level
  claim values.get(:temperature) == values.temperature, values.get(:ph) == values.ph
  claim values.get(:residual) == values.residual
}

// Writes a number without its trailing zeros.
pub fn plain(number: Number) -> Text { number.text().without_trailing_zeros() }

expect plain(7.5) == "7.5"
expect plain(100) == "100"
