table Cell | text: Str {
  bare     | "1"
  blank    | ""
  quoted   | `"1,2"`
  ditto    | `"`
  opening  | `"1`
  closing  | `1"`
}

// Returns the line that each row starts on.
fn row_starts(lines: [Text]) -> List<Int> {
  var rows = Rows(["a", "b"]), starts = List<Int>()
  _ = rows.add_line("a,b")
  for line in lines {
    if rows.add_line(line) { starts.push(rows.reader.line) }
  }

  rows.finish()
  starts
}

test "each line is a row, unless one is malformed and the file is refused" (
  cells: List<(Cell, Cell)>,
) {
  lines = cells.map(((a, b)) => "{a.text},{b.text}")
  if cells.all(((a, b)) => [a, b].all(cell => cell is :bare | :blank | :quoted)) {
    expect row_starts(lines) == List.filled_by(lines.size, at => at + 2)
  } else {
    expect row_starts(lines) fails BadInput { .. }
  }
}
