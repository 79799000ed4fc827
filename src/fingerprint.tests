// These tests run the real main on a simulated machine.
import exec { Script }
import tasks
import server/scenarios {
  main_host, read_file, remove_file, run_command, start_command, write_file,
}
import ./helpers { line_study, skid_of }
import ./machine { has_csv_files, on_machine, script_speed }

with scenarios

// This is FIPS 180's example.
const abc_checksum = "ba7816bf8f01cfea414140de5dae2223b00361a396177a9cb410ff61f20015ad"

// The simulator's file holds abc. Every speed is too low, and the sweep takes 10 s.
fn with_simulator_named(program: Str, scene: fn()) {
  on_machine([("study.json", line_study), ("sim", "abc")], () => {
    Exec.register(program, skid_of(1, 10s))
    scene()
  })
}

fn command_for(program: Str) -> Text { "study.json --simulator {program} --out out" }

test "the simulator's name and checksum are on the record before any run ends" {
  with_simulator_named("./sim", () => {
    process = start_command(command_for("./sim"))
    _ = tasks.sleep(5s)
    expect read_file("out/simulator.json")
      == "\{\"program\":\"./sim\",\"sha256\":\"{abc_checksum}\"}\n"
    expect process.wait_for_exit(1m) == 0
  })
}

test "a name with no slash has no checksum, though a file here has that name" {
  with_simulator_named("sim", () => {
    expect run_command(command_for("sim")).exit_code == 0
    expect read_file("out/simulator.json") == `{"program":"sim","sha256":null}` + "\n"
  })
}

test "a simulator that can't be read has no checksum, and is still run" {
  with_simulator_named("./sim", () => {
    main_host().edit_disk(disk => disk.denied = ["sim"])
    expect run_command(command_for("./sim")).exit_code == 0 and Exec.calls.size == 3
    expect read_file("out/simulator.json") == `{"program":"./sim","sha256":null}` + "\n"
  })
}

const warning = "Warning: the simulator's file changed during the sweep."

type Edit = none_made | same_bytes | other_bytes | removed | unreadable

fn Edit.is_change(self) -> Bool { self is :other_bytes | :removed | :unreadable }

fn Edit.make(self) {
  match self {
    :none_made => {}
    :same_bytes => write_file("sim", "abc")
    :other_bytes => write_file("sim", "abd")
    :removed => remove_file("sim")
    :unreadable => main_host().edit_disk(disk => disk.denied = ["sim"])
  }
}

// The sweep saved all its reports and printed its summary, in which only the warning follows the
// usual lines.
fn expect_reports(printed: Str, usual_lines: Int, has_warning: Bool) {
  expect read_file("out/summary.txt") == printed
  expect printed.lines()[usual_lines..].join("\n") == if has_warning { warning } else { "" }
  expect (read_file("out/simulator.json") else "").contains(abc_checksum)
  expect has_csv_files("out")
}

test "a simulator that changes during the sweep gets a warning, below the caution" {
  with_simulator_named("./sim", () => {
    change = each(Edit.all)
    process = start_command(command_for("./sim"))
    _ = tasks.sleep(5s)
    change.make()
    expect process.wait_for_exit(1m) == if change.is_change() { 1 } else { 0 }
    expect_reports(process.stdout(), 8, change.is_change())
  })
}

test "the simulator is checked after a signal too, which still ends the program" {
  with_simulator_named("./sim", () => {
    change = each(Edit.all)
    process = start_command(command_for("./sim"))
    _ = tasks.sleep(5s)
    change.make()
    process.signal(:term)
    expect process.wait_for_exit(1m) == 143
    expect_reports(process.stdout(), 7, change.is_change())
  })
}

test "the simulator is checked after it couldn't be started too" {
  with_simulator_named("./sim", () => {
    change = each(Edit.all)
    script_speed("./sim", 60, Script { runnable: false })
    process = start_command("{command_for("./sim")} --jobs 1")
    _ = tasks.sleep(5s)
    change.make()
    expect process.wait_for_exit(1m) == 1
    expect process.stdout().starts_with("Incomplete: the simulator couldn't be started")
    expect_reports(process.stdout(), 7, change.is_change())
  })
}

test "a simulator that had no checksum gets no warning, though it has one by the end" {
  with_simulator_named("./sim", () => {
    Edit.unreadable.make()
    process = start_command(command_for("./sim"))
    _ = tasks.sleep(5s)
    main_host().edit_disk(disk => disk.denied = [])
    expect process.wait_for_exit(1m) == 0 and not process.stdout().contains("Warning")
  })
}
