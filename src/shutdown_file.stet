// Reads the rows of the operator's list of shutdowns.
import zone
import ./input { Rows }
import ./period { Period }
import ./time_cell

pub fn new_rows() -> Rows { Rows(["from", "until"]) }

pub fn read_period(row: Rows, time_zone: zone.Zone) -> Period {
  from = read_moment(row, "from", time_zone)
  until = read_moment(row, "until", time_zone)
  if until <= from { fail row.bad_cell("until", "must be after from") }
  Period { from, until }
}

fn read_moment(row: Rows, column: Str, time_zone: zone.Zone) -> Moment {
  written = time_cell.read_time(row.cell(column), time_zone) catch problem {
    fail row.bad_cell(column, problem.message)
  }

  match written {
    :exact(moment) => moment
    // A guess could leave out an hour that wasn't meant.
    :either(_, _) =>
      fail row.bad_cell(column, "comes twice when the clocks go back, so it needs an offset")
  }
}
