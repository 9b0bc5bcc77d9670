// Tests the command as a whole. Its reports, summary, growth and refusals each have their own
// tests, in the main_*.tests files.
import server/scenarios { CommandResult, run_command, start_command, write_file }
import ./report_model { legend }
import ./tool { with_tool }

const example_maps = embed "../examples/"
const example_report: [u8] = embed "../test/example-report.txt"

test "the first example in README.md" with scenarios {
  with_tool(() => {
    write_file("tmp/may.txt", "1....2\n.AA...\n.AA.B.\n..3...\n")
    write_file("tmp/june.txt", "1....2\n.AAA..\n.A?...\n..3...\n")
    expect run_command("tmp/may.txt tmp/june.txt") == CommandResult {
      stdout: """
        Surveys
          1  tmp/may.txt
          2  tmp/june.txt

        {legend}

        Cover from survey 1 to survey 2, in the 20 squares visible in both
          1  1....2
          2  .AA+..
          3  .A?.-.
          4  ..3...

          type  old  gained  lost  new
          A       3       1     0    4
          B       1       0     1    0
          all     4       1     1    4

        Colony A1, found at row 2, column 2
          survey  size  gained  lost  hidden  revealed
               1     4       0     0       0         4  first seen
               2     4       1     0       1         0  grew by 1

        Colony B1, found at row 3, column 5
          survey  size  gained  lost  hidden  revealed
               1     1       0     0       0         1  first seen
               2     0       0     1       0         0  disappeared

        """,
    }
  })
}

test "the longer example in README.md" with scenarios {
  with_tool(() => {
    for (name, contents) in example_maps { write_file("examples/{name}", contents) }
    expect run_command("examples/2024.txt examples/2025.txt examples/2026.txt")
      == CommandResult { stdout: example_report.utf8_lossy() }
  })
}

test "a reader that goes away ends the tool with 141" with scenarios {
  with_tool(() => {
    process = start_command("may")
    process.close_output()
    expect process.wait_for_exit(1m) == 141
  })
}
