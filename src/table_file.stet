// Reads the credit table from the rows of its CSV file.
import ./credit_table { CreditTable, Entry }
import ./input { BadInput, Rows }
import ./quantities { Credit, Ct, Number, Ph, Temperature, max_ct, plain }

// The rows that have been read so far.
pub type TableDraft { entries: List<Entry> }
  claim every entry in @entries {
    credit_table.has_five_places(entry.temperature) and credit_table.has_five_places(entry.ph)
  }

pub fn TableDraft.new() -> TableDraft { TableDraft { entries: [] } }

pub fn new_rows() -> Rows { Rows(["temperature_c", "ph", "ct", "credit"]) }

pub fn TableDraft.add_row(edit self, row: Rows) { @entries.push(read_entry(row)) }

pub fn TableDraft.finish(self) -> CreditTable {
  CreditTable(@entries) catch e { fail BadInput { message: "{e}" } }
}

fn read_entry(row: Rows) -> Entry {
  temperature = Temperature.of(read_number(row, "temperature_c"))
    else fail row.bad_cell("temperature_c", "must be -100 to 100")
  ph = Ph.of(read_number(row, "ph")) else fail row.bad_cell("ph", "must be 0 to 14")
  ct = Ct.of(read_number(row, "ct")) else fail row.bad_cell("ct", "must be 0 to {plain(max_ct)}")
  credit =
    Credit.of(read_number(row, "credit")) else fail row.bad_cell("credit", "must be 0 to 1000")
  Entry { temperature, ph, ct, credit }
}

fn read_number(row: Rows, column: Str) -> Number {
  if Number.read(row.cell(column)) is some(number) and credit_table.has_five_places(number) {
    return number
  }

  fail row.bad_cell(column, "must be a number with at most 5 decimal places")
}
