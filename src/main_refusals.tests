// Tests the command's messages and exit codes for input that it refuses.
import server/scenarios { CommandResult, run_command, write_file }
import ./tool { run_on, with_tool }

test "a missing file or a wrong command line ends the run with 2" with scenarios {
  with_tool(() => {
    expect run_command("may june")
      == CommandResult { exit_code: 2, stderr: "coralmap: june: no such file or folder\n" }
    expect run_command("").exit_code == 2
    expect run_command("--help").stdout.contains("oldest first")
  })
}

test "a bad map ends the run with 1, and prints no report" with scenarios {
  with_tool(() => {
    write_file("june", ['A', 0xff])
    expect run_command("may june") == CommandResult {
      exit_code: 1,
      stderr: "coralmap: june: line 1, column 2: U+FFFD isn't a letter, a pin's digit, '.' or '?'\n",
    }
  })
}

test "an uneven row is refused by its line in the file, counting comments" with scenarios {
  with_tool(() => {
    expect run_on("", ["12AA/....", "# June/12AA/..."]) == CommandResult {
      exit_code: 1,
      stderr: "coralmap: s2.txt: line 3: this row has 3 squares, but the first has 4\n",
    }
  })
}

test "maps that can't be aligned end the run with 1" with scenarios {
  with_tool(() => {
    write_file("june", "1AA.\n.A?.\n....\n")
    expect run_command("may june") == CommandResult {
      exit_code: 1,
      stderr: "coralmap: can't align june with may: they share 1 pin, and need at least 2\n",
    }
  })
}

const stray_pin_3 = "pin 3 doesn't agree with the others. Check the maps for a skipped or repeated row or column. If the pin has moved, write ? in its place"

test "a refusal names the map, and says what's wrong with the pins" with scenarios {
  (map, reason) = each(
    ("2.1\n...\n..3", "the pins would only fit if one map were a mirror image"),
    ("1.2\n3..", stray_pin_3),
    ("12", "no turn or shift puts the pins on each other"),
  )
  with_tool(() => {
    for name in ["june", "july"] { write_file(name, "1.2\n...\n3..") }
    write_file("august", map)
    expect run_command("june july august") == CommandResult {
      exit_code: 1,
      stderr: "coralmap: can't align august with the maps before it: {reason}\n",
    }
  })
}

test "pins that silt hid in the survey before still catch a map that's wrong" with scenarios {
  (second, third, reason) = each(
    (
      "1...2/.AA../?...?",
      "2...1/..AA./4...3",
      "the pins would only fit if one map were a mirror image",
    ),
    ("1...2/.AA../?...4", "1...2/.AA../..3.4", stray_pin_3),
  )
  with_tool(() => {
    expect run_on("", ["1...2/.AA../3...4", second, third]) == CommandResult {
      exit_code: 1,
      stderr: "coralmap: can't align s3.txt with the maps before it: {reason}\n",
    }
  })
}

test "a skipped row isn't just blamed on a pin" with scenarios {
  with_tool(() => {
    expect run_on("", ["1..2/..../AA../..../3...", "1..2/AA../..../3..."]) == CommandResult {
      exit_code: 1,
      stderr: "coralmap: can't align s2.txt with s1.txt: {stray_pin_3}\n",
    }
  })
}

test "a refusal is the same with --summary" with scenarios {
  (files, exit_code) = each(("may uneven", 1), ("may unpinned", 1), ("may missing", 2), ("", 2))
  with_tool(() => {
    write_file("uneven", "AA\nA\n")
    write_file("unpinned", "AA\n")
    refusal = run_command("--summary {files}")
    expect refusal.exit_code == exit_code and refusal == run_command(files)
  })
}
