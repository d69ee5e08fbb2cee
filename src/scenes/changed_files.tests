// Files that change while they're being read.
import sim
import server/scenarios { CommandResult, main_host, run_command, write_file }
import ../main { refusal, settings, with_plant }

// Runs the command, and makes the change just before its nth file operation, if it has that many.
fn run_during(arguments: Str, operation: Int, change: concurrent fn()) -> CommandResult {
  sim.pause_at_file_operation(operation, 1m, () => run_command(arguments), _ => change()).0
}

const changed_warning =
  "contact-credit: live.csv: it changed while it was being read, so the report may be wrong\n"

test "a log that's overwritten while it's read isn't called met without a warning" with scenarios {
  low = "2027-01-04 09:00,CL-1,0\n"
  repeats = "2027-01-04 00:00,CL-1,2\n".repeat(400)
  with_plant(["2027-01-04 00:00,FT-1,800"], required: "2", scene: () => {
    var met_count = 0
    for operation in 1..=40 {
      write_file("live.csv", "time,sensor,value\n{repeats}{low}")
      printed = run_during("{settings} --summary log.csv live.csv", operation, () => {
        write_file("live.csv", "time,sensor,value\n{low}{repeats}")
      })

      // Each version gives a short day.
      if printed.exit_code != 1 {
        expect printed.exit_code == 0 and printed.stderr == changed_warning
        met_count += 1
      }
    }

    expect met_count > 0
  })
}

// A file that's put straight on the disk always has the same modification time.
fn put_live(text: Str, keeps_time: Bool) {
  if keeps_time {
    main_host().edit_disk(disk => { disk.files["live.csv"] = copy text.bytes })
  } else {
    write_file("live.csv", text)
  }
}

type Timing = before_reading | while_reading | after_reading

test "a change to a log or the shutdowns gets a warning, unless it's before or after the reading"
    with scenarios {
  (option, header, repeated, last, other) = each(
    (
      "",
      "time,sensor,value\n",
      "2027-01-04 00:00,CL-1,2\n",
      "2027-01-04 09:00,CL-1,0\n",
      "2027-01-04 08:00,CL-1,1\n",
    ),
    (
      "--shutdowns",
      "from,until\n",
      "2027-01-01 00:00,2027-01-01 01:00\n",
      "2027-01-04 10:00,2027-01-04 11:00\n",
      "2027-01-04 12:00,2027-01-04 14:00\n",
    ),
  )
  start = "{header}{repeated.repeat(200)}"  // It takes more than one read.
  original = start + last
  (changed, keeps_time) = each(
    (start + other, false),
    (start + last.replace(":", "?"), false),  // which is refused
    (original + other, false),
    (original + other, true),
    (Text(header), false),
  )
  arguments = "{settings} --summary log.csv {option} live.csv"
  readings = ["2027-01-04 00:00,FT-1,800", "2027-01-04 00:00,CL-1,2", "2027-01-04 10:00,FT-1,0"]
  with_plant(readings, required: "2", scene: () => {
    put_live(original, keeps_time)
    of_original = run_command(arguments)
    put_live(changed, keeps_time)
    of_changed = run_command(arguments)

    var timings = List<Timing>()
    for operation in 1..=30 {
      put_live(original, keeps_time)
      printed = run_during(arguments, operation, () => put_live(changed, keeps_time))
      if printed.stderr.strip_prefix(changed_warning) is some(rest) {
        // Only the warning is added. A file that ends early is refused.
        unwarned = CommandResult { ..printed, stderr: rest }
        expect [of_original, of_changed].has(unwarned)
          or (changed.size < original.size and unwarned == refusal("live.csv: it's busy"))
        timings.push(:while_reading)
      } else {
        expect [of_original, of_changed].has(printed)
        timings.push(if printed == of_changed { :before_reading } else { :after_reading })
      }
    }

    timings.dedup()
    expect timings == Timing.all
  })
}
