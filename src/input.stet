// What the readers of the operator's files have in common.
import csv
import system
import unicode

// A mistake in a file. The caller knows which file it is.
pub data BadInput { message: Text }

// Reads a CSV file a line at a time. It has to have just the given columns, in any order, since one
// that was ignored, such as a quality flag, could be a reason to give less credit.
pub unique type Rows { reader: csv.LineReader, columns: List<Text> }

pub fn Rows.new(columns: [Str]) -> Rows {
  var reader = csv.named_line_reader(',')
  reader.max_row_bytes = system.no_limit
  Rows { reader, columns: columns.map(name => Text(name)) }
}

// Returns true if the line is a row, and not blank or the header.
pub fn Rows.add_line(edit self, line: [u8]) -> Bool {
  had_header = not @reader.names.is_empty()
  outcome = @reader.add_line(line)
  @check_syntax(outcome)

  // A row ends with its line, or else a stray quote would hide the lines after it in one cell.
  ending = @reader.end()
  @check_syntax(ending)

  if not had_header and not @reader.names.is_empty() { @check_header() }
  outcome is :row
}

// Refuses a file that had no lines.
pub fn Rows.finish(self) { @check_header() }

fn Rows.check_syntax(self, outcome: csv.LineResult) {
  if outcome is :invalid(kind) {
    fail BadInput { message: "line {@reader.error_line()}: {kind.message()}" }
  }
}

fn Rows.check_header(self) {
  if @reader.names.sorted() != @columns.sorted() {
    fail BadInput { message: "the first line must name just these columns: {@columns.join(",")}" }
  }
}

// Returns the current row's cell, without the spaces around it.
pub fn Rows.cell(self, column: Str) -> Str {
  unicode.trim(@reader.get(column) else panic("the header has every column"))
}

pub fn Rows.bad_cell(self, column: Str, problem: Str) -> BadInput {
  BadInput { message: "line {@reader.line}: {column} \"{@cell(column)}\" {problem}" }
}
