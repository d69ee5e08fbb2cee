fn entry(temperature: Temperature, ph: Ph, ct: Ct, credit: Credit) -> Entry {
  Entry { temperature, ph, ct, credit }
}

// Here the warm, acid column is the hardest to satisfy at 1 log, which no real table has.
fn sample() -> CreditTable {
  CreditTable([
    entry(10, 8, 120, 2),
    entry(10, 8, 60, 1),
    entry(10, 7, 40, 1),
    entry(10, 7, 80, 2),
    entry(20, 7, 70, 1),
    entry(20, 7, 75, 3),
    entry(20, 8, 30, 1),
    entry(20, 8, 60, 2),
  ])
}

fn sample_credit(temperature: Number, ph: Number, ct: Ct) -> Credit? {
  sample().credit(temperature, ph, ct)
}

test "a reading on an entry gets that entry's credit" {
  for listed in sample().entries {
    expect sample_credit(listed.temperature, listed.ph, listed.ct) == listed.credit
  }
}

test "a reading between entries gets the least favorable neighbor, on whichever side it is" {
  expect sample_credit(10, 7, 79.999999) == 1
  expect sample_credit(10, 7.000001, 80) == 1
  expect sample_credit(19.999999, 8, 60) == 1
  expect sample_credit(10.000001, 7, 69) == 0
  expect sample_credit(15, 7.5, 119) == 1
  expect sample_credit(15, 7.5, 120) == 2
}

test "nothing is extrapolated" {
  expect sample_credit(9.999999, 7, 500) is none
  expect sample_credit(20.000001, 7, 500) is none
  expect sample_credit(10, 6.999999, 500) is none
  expect sample_credit(10, 8.000001, 500) is none
  expect sample_credit(10, 7, 39.999999) == 0
  expect sample_credit(10, 7, 1_000_000) == 2
}

test "a table with a slip in it is refused" {
  expect CreditTable([]) fails :empty
  expect CreditTable([entry(5, 7, 10, 1), entry(5, 7, 10, 2)]) fails :repeated(_)
  expect CreditTable([entry(5, 7, 20, 2), entry(5, 7, 10, 10)]) fails :falling_credit(_, _)
  expect CreditTable([entry(5, 7, 10, 1), entry(10, 8, 10, 1)]) fails :missing_column(5, 8)
}
