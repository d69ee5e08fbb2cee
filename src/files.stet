// Opens the operator's files, hands their contents to the modules that know their formats, and
// warns of a file that may be damaged.
import cli
import io
import streams
import system
import ./credit_table { CreditTable }
import ./input { BadInput, Rows }
import ./logs { Logs }
import ./messages { Failure, warn }
import ./period { Period }
import ./plant { Plant }
import ./shutdown_file
import ./table_file
import ./time_set { TimeSet }

pub fn read_plant(file: cli.File) -> Plant {
  name_in_failures(file, path => plant.parse(io.read_text(path)))
}

pub fn read_table(file: cli.File) -> CreditTable {
  name_in_failures(file, path => {
    text = io.read_text(path)
    warn_if_cut_short(file, text)
    table_file.parse(text)
  })
}

pub fn read_shutdowns(file: cli.File, site: Plant) -> TimeSet {
  var listed = List<Period>()
  each_row(file, shutdown_file.new_rows(), row => {
    listed.push(shutdown_file.read_period(row, site.time_zone))
  })

  TimeSet(listed)
}

pub fn read_logs(files: [cli.File], site: Plant) -> Logs {
  var gathered = Logs()
  for file in files {
    each_row(file, logs.new_rows(), row => gathered.add_row(row, site))
  }

  gathered
}

fn each_row(file: cli.File, take rows: Rows, handle: fn(Rows) fails BadInput) {
  name_in_failures(file, path => {
    opened = io.open(path)
    before = opened.stat()
    each_line(opened, line => {
      if rows.add_line(line) { handle(rows) }
      warn_if_cut_short(file, line)
    }) catch e {
      warn_if_changed(file, opened, before)  // The change may be why it's refused.
      fail e
    }

    warn_if_changed(file, opened, before)
    rows.finish()
  })
}

// Passes on each line with its ending, which `io.Reader.each_line` would drop.
fn each_line<E>(opened: io.File, handle: fn([u8]) fails E) {
  var source = opened.reader(), lines = streams.LineReader.new(system.no_limit)
  while lines.next(() => source.next()) catch streams.LineTooLong(_) { panic("there's no limit") } {
    handle(lines.line_with_ending())
  }
}

// Runs `read`, and names the file in any failure.
fn name_in_failures<T: Owned>(file: cli.File, read: fn(Path) -> T fails BadInput | io.Error) -> T {
  read(file.path()) catch e {
    fail Failure.bad_input(match e {
      BadInput(mistake) => "{file.text()}: {mistake.message}"
      io.Error(error) => "{error.unquoted()}"
    })
  }
}

// CSV allows a last line with no line break, but that's also the only sign that a flow of 24 was
// going to be 2400. `lines` is one or more of the file's lines, with their endings.
fn warn_if_cut_short(file: cli.File, lines: [u8]) {
  if lines.last() is some(last) and last != '\n' {
    warn("{file.text()}: the last line has no line break, so it may have been cut short")
  }
}

// A file that's overwritten while it's read can be taken partly from each version. This asks the
// open file and not its path, since one that's renamed over or deleted is still read as it was.
fn warn_if_changed(file: cli.File, opened: io.File, before: io.Stat) {
  if before.kind is not :file { return }  // A pipe's time changes whenever it's written to.
  after = opened.stat()
  if after.size != before.size or after.modified != before.modified {
    warn("{file.text()}: it changed while it was being read, so the report may be wrong")
  }
}
