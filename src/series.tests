import ./samples { minute }

fn series_of(logged: [(Int, Status<Measured>)]) -> Series {
  Series(logged.map(((at, status)) => Reading { at: minute(at), status }), stale_after: 15m)
}

test "a reading holds from its own time until the next one" {
  series = series_of([(10, :good(1)), (20, :good(2))])
  expect series.status(minute(10) - 1us) == :bad(:missing)
  expect series.status(minute(10)) == :good(1)
  expect series.status(minute(20) - 1us) == :good(1)
  expect series.status(minute(20)) == :good(2)
}

test "a reading goes stale on reaching the age limit, unless the next arrives just then" {
  series = series_of([(0, :good(1)), (15, :good(2))])
  expect series.status(minute(15)) == :good(2)
  expect series.status(minute(30) - 1us) == :good(2)
  expect series.status(minute(30)) == :bad(:stale)
}

test "a bad reading ends the good one before it" {
  series = series_of([(0, :good(1)), (5, :bad(:invalid))])
  expect series.status(minute(5)) == :bad(:invalid)
  expect series.status(minute(500)) == :bad(:invalid)
}

test "readings may be unsorted or repeated, but those that disagree count for nothing" {
  series = series_of([(5, :good(2)), (0, :good(1)), (5, :good(3)), (0, :good(1)), (5, :good(2))])
  expect series.status(minute(0)) == :good(1)
  expect series.status(minute(5)) == :bad(:conflicting)
}

test "the status changes at each reading and when one goes stale" {
  series = series_of([(10, :good(1)), (40, :good(2))])
  changes = [0, 10, 25, 40].map(at => series.next_change(minute(at), limit: minute(50)))
  expect changes == [10, 25, 40, 50].map(at => minute(at))
}

test "a sensor with no readings is always missing" {
  expect series_of([]).status(minute(0)) == :bad(:missing)
}

test "the longest age limit doesn't overflow" {
  series =
    Series([Reading { at: minute(0), status: :good(1) }], Duration.from_seconds(Int.max_value()))
  expect series.next_change(minute(0), limit: minute(1_000_000_000)) == minute(1_000_000_000)
}
