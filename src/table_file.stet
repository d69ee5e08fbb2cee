// Reads the credit table from its CSV file.
import ./credit_table { CreditTable, Entry }
import ./input { BadInput, Rows }
import ./quantities { Credit, Ct, Number, Ph, Temperature, max_ct, plain }

pub fn parse(text: Str) -> CreditTable {
  var rows = Rows(["temperature_c", "ph", "ct", "credit"]), entries = List<Entry>()
  for line in text.lines() {
    if rows.add_line(line) { entries.push(read_entry(rows)) }
  }

  rows.finish()
  CreditTable(entries) catch e { fail BadInput { message: "{e}" } }
}

fn read_entry(rows: Rows) -> Entry {
  temperature = Temperature.of(read_number(rows, "temperature_c"))
    else fail rows.bad_cell("temperature_c", "must be -100 to 100")
  ph = Ph.of(read_number(rows, "ph")) else fail rows.bad_cell("ph", "must be 0 to 14")
  ct = Ct.of(read_number(rows, "ct")) else fail rows.bad_cell("ct", "must be 0 to {plain(max_ct)}")
  credit =
    Credit.of(read_number(rows, "credit")) else fail rows.bad_cell("credit", "must be 0 to 1000")
  Entry { temperature, ph, ct, credit }
}

fn read_number(rows: Rows, column: Str) -> Number {
  if Number.read(rows.cell(column)) is some(number) and credit_table.has_five_places(number) {
    return number
  }

  fail rows.bad_cell(column, "must be a number with at most 5 decimal places")
}
