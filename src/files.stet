// Opens the operator's files, hands their contents to the modules that know their formats, and
// warns of a file that may be damaged.
import cli
import io
import streams
import system
import ./credit_table { CreditTable }
import ./input { BadInput, Rows }
import ./logs { Logs }
import ./messages { Failure, warn }
import ./period { Period }
import ./plant { Plant }
import ./shutdown_file
import ./table_file { TableDraft }
import ./time_set { TimeSet }

pub fn read_plant(file: cli.File) -> Plant {
  name_in_failures(file, () => plant.parse(io.read_text(file.path())))
}

pub fn read_table(file: cli.File) -> CreditTable {
  var draft = TableDraft()
  each_row(file, each_line_of_whole, table_file.new_rows(), row => draft.add_row(row))
  name_in_failures(file, () => draft.finish())
}

pub fn read_shutdowns(file: cli.File, site: Plant) -> TimeSet {
  var listed = List<Period>()
  each_row(file, each_line_of_stream, shutdown_file.new_rows(), row => {
    listed.push(shutdown_file.read_period(row, site.time_zone))
  })

  TimeSet(listed)
}

pub fn read_logs(files: [cli.File], site: Plant) -> Logs {
  var gathered = Logs()
  for file in files {
    each_row(file, each_line_of_stream, logs.new_rows(), row => gathered.add_row(row, site))
  }

  gathered
}

// `each_line` is one of the next two functions. A table is small enough to read whole, but a log
// may have millions of lines.
fn each_row(
  file: cli.File,
  each_line: fn(cli.File, fn([u8]) fails BadInput) fails BadInput | io.Error,
  take rows: Rows,
  handle: fn(Rows) fails BadInput,
) {
  name_in_failures(file, () => {
    each_line(file, line => if rows.add_line(line) { handle(rows) })
    rows.finish()
  })
}

// The file's end is seen first, so one that's cut short gets its warning even if it's then refused.
// It needs no check for a change, since `io.read_text` starts again if the file is rewritten.
fn each_line_of_whole(file: cli.File, handle: fn([u8]) fails BadInput) {
  text = io.read_text(file.path())
  warn_if_cut_short(file, text)
  for line in text.lines() { handle(line) }
}

// A refused line ends the reading, so a cut line only gets its warning if it's accepted. Lines that
// were handed on can't be taken back, so a change can only be warned of.
fn each_line_of_stream(file: cli.File, handle: fn([u8]) fails BadInput) {
  opened = io.open(file.path())
  before = opened.stat()
  each_line_with_ending(opened, line => {
    handle(line)
    warn_if_cut_short(file, line)
  }) catch e {
    warn_if_changed(file, opened, before)  // The change may be why it's refused.
    fail e
  }

  warn_if_changed(file, opened, before)
}

// `io.Reader.each_line` would drop the endings.
fn each_line_with_ending<E>(opened: io.File, handle: fn([u8]) fails E) {
  var source = opened.reader(), lines = streams.LineReader.new(system.no_limit)
  while lines.next(() => source.next()) catch streams.LineTooLong(_) { panic("there's no limit") } {
    handle(lines.line_with_ending())
  }
}

// Runs `read`, and names the file in any failure.
fn name_in_failures<T: Owned>(file: cli.File, read: fn() -> T fails BadInput | io.Error) -> T {
  read() catch e {
    fail Failure.bad_input(match e {
      BadInput(mistake) => "{file.text()}: {mistake.message}"
      io.Error(error) => "{error.unquoted()}"
    })
  }
}

// CSV allows a last line with no line break, but that's also the only sign that a flow of 24 was
// going to be 2400. `lines` is one or more of the file's lines, with their endings.
fn warn_if_cut_short(file: cli.File, lines: [u8]) {
  if lines.last() is some(last) and last != '\n' {
    warn("{file.text()}: the last line has no line break, so it may have been cut short")
  }
}

// A file that's overwritten while it's read can be taken partly from each version. This asks the
// open file and not its path, since one that's renamed over or deleted is still read as it was.
fn warn_if_changed(file: cli.File, opened: io.File, before: io.Stat) {
  if before.kind is not :file { return }  // A pipe's time changes whenever it's written to.
  after = opened.stat()
  if after.size != before.size or after.modified != before.modified {
    warn("{file.text()}: it changed while it was being read, so the report may be wrong")
  }
}
