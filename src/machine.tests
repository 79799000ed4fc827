// Helpers for the tests that run the real main on a simulated machine.
import csv
import exec { Script }
import server/scenarios { CommandResult, main_host, read_file, run_command, write_file }
import ./helpers { skid_of }
import ./main

with scenarios

// Runs the scene on a machine that starts with these files.
pub fn on_machine(files: [(Str, [u8])], scene: fn()) {
  scenarios.run(main.main, autostart: false, files: files, scene)
}

pub fn script_speed(program: Str, speed: Int, script: Script) {
  Exec.register(program, script, ["{speed}"])
}

// The program answers with these skids at the speeds 40, 45, 50 and so on.
pub fn script_skids(program: Str, skids: [F64], delay: Duration = 0s) {
  for at, skid in skids { script_speed(program, 40 + 5 * at, skid_of(skid, delay)) }
}

// Writes the study, and sweeps it. The owner's cases mostly have ./sh as their simulator.
pub fn sweep_with(source: Str, options: Str, program: Str = "./sh") -> CommandResult {
  write_file("study.json", source)
  run_command("study.json --simulator {program} {options}")
}

// The sweep exits with 0, and prints just this summary.
pub fn expect_summary(source: Str, options: Str, summary: Str, program: Str = "./sh") {
  expect sweep_with(source, options, program) == CommandResult { stdout: summary }
}

// The sweep exits with 2, prints no summary, and has this word in its message.
pub fn expect_refusal(source: Str, options: Str, word: Str, program: Str = "./sh") {
  result = sweep_with(source, options, program)
  expect result.exit_code == 2 and result.stdout == "" and result.stderr.contains(word)
}

pub fn has_folder(path: Str) -> Bool {
  var is_there = false
  main_host().edit_disk(disk => { is_there = disk.folders.has(path) })
  is_there
}

pub fn text_of(path: Str) -> Text { read_file(path) else panic("{path} is missing") }

// Has the cells of a CSV file, below its header.
pub fn rows_of(path: Str) -> List<List<Text>> { copy csv.rows(text_of(path), ',')[1..] }

const csv_names: List<Text> = ["runs.csv", "matches.csv", "resolved.csv", "unresolved.csv"]

pub fn has_csv_files(folder: Str) -> Bool {
  csv_names.all(name => read_file("{folder}/{name}") is not none)
}

// Has the text of each CSV file in a folder of results.
pub fn csv_files_in(folder: Str) -> List<Text> { csv_names.map(name => text_of("{folder}/{name}")) }
