// These tests run the real main on a simulated machine.
import server/scenarios { CommandResult, run_command, start_command, write_file }
import ./dives
import ./wording

fn with_tool(scene: fn()) {
  scenarios.run(main, autostart: false, files: [("may", "1AA.\n.A?.\n...2\n")], scene)
}

test "reports on two surveys" with scenarios {
  with_tool(() => {
    write_file("june", "2B..\n.AA.\n..A1\n")
    expect run_command("may june") == CommandResult {
      stdout: """
        Surveys
          1  may
          2  june  turned 180 degrees clockwise to fit

        In the maps, + is gained, - is lost, * changed from one type to another, and ? wasn't visible in
        both surveys. Letters and sand (.) are unchanged, and digits are pins.

        Cover from survey 1 to survey 2, in the 9 squares visible in both
          1  1A-.
          2  .A?.
          3  ..+2

          type  old  gained  lost  new
          A       3       0     1    2
          B       0       1     0    1
          all     3       1     1    3

        Colony A1, found at row 1, column 2
          survey  size  gained  lost  hidden  revealed
               1     3       0     0       0         3  first seen
               2     3       0     1       0         1  shrank by 1

        Colony B1, found at row 3, column 3
          survey  size  gained  lost  hidden  revealed
               2     1       1     0       0         0  new

        """,
    }
  })
}

test "every word of a random reef's report matches a plain version" (seed: u64) with scenarios {
  series = dives.random_dives(seed, 3)
  with_tool(() => {
    for index, dive in series { write_file("map{index}", dive.file()) }
    names: List<Text> = List.filled_by(series.size, index => "map{index}")
    outcome = run_command(names.join(" "))
    expect outcome.exit_code == 0 and outcome.stderr == ""

    lines = outcome.stdout.lines().filter(line => not line.is_empty())
    expect lines.map(line => line.words().list().join(" ")) == wording.report_lines(series)
  })
}

test "one map needs no pins, and may have no coral" with scenarios {
  with_tool(() => {
    write_file("bare", "..\n.?\n")
    expect run_command("bare")
      == CommandResult { stdout: "Surveys\n  1  bare\n\nNo coral was seen.\n" }
  })
}

test "maps that can't be aligned end the run with 1" with scenarios {
  with_tool(() => {
    write_file("june", "1AA.\n.A?.\n....\n")
    expect run_command("may june") == CommandResult {
      exit_code: 1,
      stderr: "coralmap: can't align june with may: they share 1 pin, and need at least 2\n",
    }
  })
}

test "a refusal names the two maps, and says what's wrong with the pins" with scenarios {
  (map, reason) = each(
    ("2.1\n...\n..3", "the pins would only fit if one map were a mirror image"),
    ("1.2\n3..", "pin 3 doesn't agree with the others. If it has moved, write ? in its place"),
    ("12", "no turn or shift puts the pins on each other"),
  )
  with_tool(() => {
    for name in ["june", "july"] { write_file(name, "1.2\n...\n3..") }
    write_file("august", map)
    expect run_command("june july august") == CommandResult {
      exit_code: 1,
      stderr: "coralmap: can't align august with july: {reason}\n",
    }
  })
}

test "a bad map ends the run with 1, and prints no report" with scenarios {
  with_tool(() => {
    write_file("june", ['A', 0xff])
    expect run_command("may june") == CommandResult {
      exit_code: 1,
      stderr: "coralmap: june: line 1, column 2: U+FFFD isn't a letter, a pin's digit, '.' or '?'\n",
    }
  })
}

test "a missing file or a wrong command line ends the run with 2" with scenarios {
  with_tool(() => {
    expect run_command("may june")
      == CommandResult { exit_code: 2, stderr: "coralmap: june: no such file or folder\n" }
    expect run_command("").exit_code == 2
    expect run_command("--help").stdout.contains("oldest first")
  })
}

test "a reader that goes away ends the tool with 141" with scenarios {
  with_tool(() => {
    process = start_command("may")
    process.close_output()
    expect process.wait_for_exit(1m) == 141
  })
}

const example_maps = embed "../examples/"
const example_report: [u8] = embed "../test/example-report.txt"

test "the example in README.md" with scenarios {
  with_tool(() => {
    for (name, contents) in example_maps { write_file("examples/{name}", contents) }
    expect run_command("examples/2024.txt examples/2025.txt examples/2026.txt")
      == CommandResult { stdout: example_report.utf8_lossy() }
  })
}
