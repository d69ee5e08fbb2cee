// The commands in README.md.
import server/scenarios { run_command, write_file }
import ../main { with_example }

const readme: Str = embed "../../README.md"
const example_files = embed "../../example/"

test "each of README.md's commands prints what's shown below it" with scenarios {
  with_example(() => {
    for (name, contents) in example_files { write_file("example/{name}", contents) }

    var exit_codes = List<Int>()
    for block in readme.split_text("```sh\ntmp/main ").list()[1..] {
      (arguments, some(rest)) = block.cut_text("\n```\n```text\n") else panic("its output follows")
      (shown, _) = rest.cut_text("\n```")
      printed = run_command(arguments.replace("\\\n  ", ""))
      expect printed.stdout.trim_end() == shown and printed.stderr == ""
      exit_codes.push(printed.exit_code)
    }

    expect exit_codes == [1, 0]
  })
}
