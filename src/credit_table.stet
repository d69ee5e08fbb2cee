// The operator's table of credits, and the conservative way of reading it.
//
// The entries that share a temperature and a pH are called a column. Each column has its own CTs,
// as in the published tables, which list the CT that each credit needs.
import ./quantities { Credit, Ct, Number, Ph, Temperature, plain }

pub data Entry { temperature: Temperature, ph: Ph, ct: Ct, credit: Credit }

// A Number's last place is kept free, so that a long reading can be rounded to one that isn't an
// entry.
pub fn has_five_places(number: Number) -> Bool { number.units % 10 == 0 }

pub type CreditTable {
  pub readonly entries: List<Entry>,
  pub readonly temperatures: List<Number>,
  pub readonly phs: List<Number>,
}
  claim is_in_order(@entries)
  claim every entry in @entries {
    has_five_places(entry.temperature) and has_five_places(entry.ph)
  }
  claim @temperatures.is_sorted() and @phs.is_sorted()
  claim every entry in @entries { @temperatures.has(entry.temperature) and @phs.has(entry.ph) }
  claim every temperature in @temperatures {
    any entry in @entries { entry.temperature == temperature }
  }
  claim every ph in @phs {
    any entry in @entries { entry.ph == ph }
  }

pub type TableError =
  | empty
  | repeated(Entry)
  | falling_credit(lower: Entry, higher: Entry)
  | missing_column(temperature: Number, ph: Number)

TableError is Shown {
  fn text(self) -> Text {
    match self {
      :empty => "the table has no entries"
      :repeated(entry) =>
        "CT {plain(entry.ct)} is listed twice for {column_name(entry.temperature, entry.ph)}"
      :falling_credit(lower, higher) => "CT {plain(higher.ct)} earns less than CT {plain(lower.ct)} for {column_name(lower.temperature, lower.ph)}"
      :missing_column(temperature, ph) => "there's no entry for {column_name(temperature, ph)}"
    }
  }
}

fn column_name(temperature: Number, ph: Number) -> Text {
  "{plain(temperature)} °C and pH {plain(ph)}"
}

fn Entry.key(self) -> (Number, Number, Number) { (@temperature, @ph, @ct) }

fn Entry.is_in_column(self, temperature: Number, ph: Number) -> Bool {
  @temperature == temperature and @ph == ph
}

// The entries are sorted, and within a column more CT never earns less.
spec fn is_in_order(entries: [Entry]) -> Bool {
  every j in 0..entries.size {
    every i in 0..j { comes_before(entries[i], entries[j]) }
  }
}

spec fn comes_before(a: Entry, b: Entry) -> Bool {
  a.key() < b.key() and if a.is_in_column(b.temperature, b.ph) { a.credit <= b.credit }
}

// Takes the entries in any order.
pub fn CreditTable.new(given: [Entry]) -> CreditTable {
  proved require every entry in given {
    has_five_places(entry.temperature) and has_five_places(entry.ph)
  }

  claim if succeeds { is_permutation(result.entries, given) }

  if given.is_empty() { fail TableError.empty }
  entries = given.sorted_by(entry => entry.key())
  check_order(entries)

  var temperatures: List<Number> = entries.map(entry => entry.temperature)
  var phs: List<Number> = entries.map(entry => entry.ph)
  temperatures.sort()
  temperatures.dedup()
  phs.sort()
  phs.dedup()
  check_complete(entries, temperatures, phs)

  CreditTable { entries, temperatures, phs }
}

// A credit that falls as CT rises can only be a slip, and one of the two entries may be too high.
fn check_order(entries: [Entry]) {
  proved require entries.is_sorted_by(entry => entry.key())
  claim if succeeds { is_in_order(entries) }

  for at in 1..entries.size {
    lower = entries[at - 1]
    higher = entries[at]
    if lower.key() == higher.key() { fail TableError.repeated(higher) }
    if lower.is_in_column(higher.temperature, higher.ph) and higher.credit < lower.credit {
      fail TableError.falling_credit(lower, higher)
    }
  }
}

fn check_complete(entries: [Entry], temperatures: [Number], phs: [Number]) {
  columns = Set.of(entries.map(entry => (entry.temperature.units, entry.ph.units)))
  for temperature in temperatures {
    for ph in phs {
      if not columns.has((temperature.units, ph.units)) {
        fail TableError.missing_column(temperature, ph)
      }
    }
  }
}

pub spec fn is_within(listed: [Number], reading: Number) -> Bool {
  (any value in listed { value <= reading }) and (any value in listed { value >= reading })
}

// Whether `other` would be met first on the way from the reading to `value`.
spec fn is_nearer(other: Number, value: Number, reading: Number) -> Bool {
  reading <= other < value or value < other <= reading
}

pub spec fn is_next_to(listed: [Number], value: Number, reading: Number) -> Bool {
  listed.has(value) and every other in listed { not is_nearer(other, value, reading) }
}

// Whether no other CT in the entry's column lies between the entry's and `ct`.
pub spec fn CreditTable.is_next_to_ct(self, entry: Entry, ct: Ct) -> Bool {
  every other in @entries {
    if other.is_in_column(entry.temperature, entry.ph) { not is_nearer(other.ct, entry.ct, ct) }
  }
}

pub spec fn CreditTable.is_neighbor(
  self,
  entry: Entry,
  temperature: Number,
  ph: Number,
  ct: Ct,
) -> Bool {
  is_next_to(@temperatures, entry.temperature, temperature)
    and is_next_to(@phs, entry.ph, ph)
    and @is_next_to_ct(entry, ct)
}

// Whether `ct` is below every entry of a column.
pub spec fn CreditTable.falls_short(self, temperature: Number, ph: Number, ct: Ct) -> Bool {
  every entry in @entries {
    if entry.is_in_column(temperature, ph) { ct < entry.ct }
  }
}

// Returns the listed values on either side of the reading, which are the same if it's listed.
fn neighbors(listed: [Number], reading: Number) -> (Number, Number)? {
  proved require listed.is_sorted()
  claim (result is not none) == is_within(listed, reading)
  claim if result is some((below, above)) {
    is_next_to(listed, below, reading) and is_next_to(listed, above, reading)
  }

  claim if result is some((below, above)) {
    every value in listed {
      if is_next_to(listed, value, reading) { value == below or value == above }
    }
  }

  at = listed.partition_point(value => value < reading)
  above = try listed.get(at)
  if above == reading { (above, above) } else { (try listed.get(at - 1), above) }
}

// Returns the credit of the highest CT in the column that `ct` reaches, or 0 if it reaches none.
fn CreditTable.column_credit(self, temperature: Number, ph: Number, ct: Ct) -> Credit {
  claim every entry in @entries {
    if entry.is_in_column(temperature, ph) and @is_next_to_ct(entry, ct) { result <= entry.credit }
  }

  claim if @falls_short(temperature, ph, ct) {
    result == 0
  } else {
    any entry in @entries {
      entry.is_in_column(temperature, ph)
        and @is_next_to_ct(entry, ct)
        and entry.ct <= ct
        and result == entry.credit
    }
  }

  reached = @entries.partition_point(entry => entry.key() <= (temperature, ph, ct))
  if @entries.get(reached - 1) is some(entry) and entry.is_in_column(temperature, ph) {
    entry.credit
  } else {
    0
  }
}

pub spec fn CreditTable.covers(self, temperature: Number, ph: Number) -> Bool {
  is_within(@temperatures, temperature) and is_within(@phs, ph)
}

// Returns none if the temperature or the pH is outside the table.
pub fn CreditTable.credit(self, temperature: Number, ph: Number, ct: Ct) -> Credit? {
  claim (result is not none) == @covers(temperature, ph)

  // No neighboring entry is less favorable than the result.
  claim if result is some(credit) {
    every entry in @entries {
      if @is_neighbor(entry, temperature, ph, ct) { credit <= entry.credit }
    }
  }

  // The result is 0 if the CT falls short of a neighboring column. Otherwise it's the credit of a
  // neighboring entry whose CT was reached.
  claim if result is some(credit) {
    if @falls_short_nearby(temperature, ph, ct) {
      credit == 0
    } else {
      any entry in @entries {
        @is_neighbor(entry, temperature, ph, ct) and entry.ct <= ct and credit == entry.credit
      }
    }
  }

  (colder, warmer) = try neighbors(@temperatures, temperature)
  (lower_ph, higher_ph) = try neighbors(@phs, ph)
  min(
    min(@column_credit(colder, lower_ph, ct), @column_credit(colder, higher_ph, ct)),
    min(@column_credit(warmer, lower_ph, ct), @column_credit(warmer, higher_ph, ct)),
  )
}

pub spec fn CreditTable.falls_short_nearby(self, temperature: Number, ph: Number, ct: Ct) -> Bool {
  any near_temperature in @temperatures {
    any near_ph in @phs {
      is_next_to(@temperatures, near_temperature, temperature)
        and is_next_to(@phs, near_ph, ph)
        and @falls_short(near_temperature, near_ph, ct)
    }
  }
}

// So a CT that's rounded down can't earn more.
pub proof fn less_ct_never_earns_more(
  credits: CreditTable,
  temperature: Number,
  ph: Number,
  less: Ct,
  more: Ct,
) {
  require less <= more

  claim (credits.credit(temperature, ph, less) else 0)
    <= (credits.credit(temperature, ph, more) else 0)

  if neighbors(credits.temperatures, temperature) is some((colder, warmer))
      and neighbors(credits.phs, ph) is some((lower_ph, higher_ph)) {
    column_never_falls(credits, colder, lower_ph, less, more)
    column_never_falls(credits, colder, higher_ph, less, more)
    column_never_falls(credits, warmer, lower_ph, less, more)
    column_never_falls(credits, warmer, higher_ph, less, more)
  }
}

proof fn column_never_falls(
  credits: CreditTable,
  temperature: Number,
  ph: Number,
  less: Ct,
  more: Ct,
) {
  require less <= more

  claim credits.column_credit(temperature, ph, less) <= credits.column_credit(temperature, ph, more)
}

spec fn are_on_same_sides(listed: [Number], a: Number, b: Number) -> Bool {
  every value in listed { (a < value) == (b < value) and (a > value) == (b > value) }
}

// So rounding a temperature or a pH changes nothing, if it doesn't reach or leave an entry.
pub proof fn only_the_sides_matter(
  credits: CreditTable,
  temperature: Number,
  ph: Number,
  other_temperature: Number,
  other_ph: Number,
  ct: Ct,
) {
  require are_on_same_sides(credits.temperatures, temperature, other_temperature)
  require are_on_same_sides(credits.phs, ph, other_ph)

  claim credits.credit(temperature, ph, ct) == credits.credit(other_temperature, other_ph, ct)

  prove neighbors(credits.temperatures, temperature)
    == neighbors(credits.temperatures, other_temperature)
  prove neighbors(credits.phs, ph) == neighbors(credits.phs, other_ph)
}
