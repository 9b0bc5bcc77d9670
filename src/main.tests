// Tests the command as a whole. Its reports, summary, growth and refusals each have their own
// tests, in the main_*.tests files.
import server/scenarios { CommandResult, run_command, start_command, write_file }
import ./tool { with_tool }

const example_maps = embed "../examples/"
const example_report: [u8] = embed "../test/example-report.txt"

test "the example in README.md" with scenarios {
  with_tool(() => {
    for (name, contents) in example_maps { write_file("examples/{name}", contents) }
    expect run_command("examples/2024.txt examples/2025.txt examples/2026.txt")
      == CommandResult { stdout: example_report.utf8_lossy() }
  })
}

test "a reader that goes away ends the tool with 141" with scenarios {
  with_tool(() => {
    process = start_command("may")
    process.close_output()
    expect process.wait_for_exit(1m) == 141
  })
}
