// Lets tests run the real main on a simulated machine.
import server/scenarios { CommandResult, run_command, write_file }
import ./main

// The machine starts with one good map, in the file may.
pub fn with_tool(scene: fn()) {
  scenarios.run(main.main, autostart: false, files: [("may", "1AA.\n.A?.\n...2\n")], scene)
}

// Runs the tool on maps that have / between their rows, in files named s1.txt, s2.txt and so on.
pub fn run_on(options: Str, maps: [Str]) -> CommandResult {
  names: List<Text> = List.filled_by(maps.size, index => "s{index + 1}.txt")
  for index, map in maps { write_file(names[index], "{map.replace("/", "\n")}\n") }
  run_command("{options} {names.join(" ")}")
}

// Expects the tool to succeed on those maps, and to print just this.
pub fn expect_output(options: Str, maps: [Str], stdout: Str) {
  with_tool(() => { expect run_on(options, maps) == CommandResult { stdout } })
}
