import ./samples { each_row_in }

const header = "temperature_c,ph,ct,credit\n"

fn table_of(text: Str) -> CreditTable {
  var draft = TableDraft()
  each_row_in(text, new_rows(), row => draft.add_row(row))
  draft.finish()
}

fn problem(text: Str) -> Text {
  _ = table_of(text) catch e { return e.message }
  "none"
}

test "a spreadsheet's export is read, with its columns in any order" {
  credits = table_of("\u{feff}credit,ct,ph,temperature_c\r\n2, 80 ,7,0.5\r\n\r\n\"1.5\",40,7.0,0.5")
  expect credits.entries == [
    Entry { temperature: 0.5, ph: 7, ct: 40, credit: 1.5 },
    Entry { temperature: 0.5, ph: 7, ct: 80, credit: 2 },
  ]
}

test "any kind of space around a cell is dropped" {
  expect table_of("{header}\u{a0}5,7\u{202f},\u{3000}9 ,1\u{b}\n").entries
    == [Entry { temperature: 5, ph: 7, ct: 9, credit: 1 }]
}

test "a missing or extra column is refused" {
  expect problem(
    each("", "temperature_c,ph,ct\n", "temperature_c,ph,residual,ct,credit\n5,7,1,9,1")
  ) == "the first line must name just these columns: temperature_c,ph,ct,credit"
}

test "a bad row is refused with its line" {
  expect problem("{header}5,7,9,1\n5,15,9,1") == `line 3: ph "15" must be 0 to 14`
  expect problem("{header}500,7,9,1") == `line 2: temperature_c "500" must be -100 to 100`
  expect problem("{header}5,7,-9,1") == `line 2: ct "-9" must be 0 to 1000000000000`
  expect problem("{header}5,7,9,-1") == `line 2: credit "-1" must be 0 to 1000`
  expect problem("{header}5,7,,1") == `line 2: ct "" must be a number with at most 5 decimal places`
  expect problem("{header}5,7.000001,9,1").ends_with("at most 5 decimal places")
  expect problem("{header}5,7,9").starts_with("line 2: ")
  expect problem("{header}5,7,9,\"1").starts_with("line 2: ")
}

test "a slip in the table is described" {
  expect problem(header) == "the table has no entries"
  expect problem("{header}5,7,9,1\n5,7,9,2") == "CT 9 is listed twice for 5 °C and pH 7"
  expect problem("{header}5,7,9,10\n5,7,18,2") == "CT 18 earns less than CT 9 for 5 °C and pH 7"
  expect problem("{header}5,7,9,1\n10,7.5,9,1") == "there's no entry for 5 °C and pH 7.5"
}
