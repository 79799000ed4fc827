// These tests run the real main on a simulated machine.
import exec { Script }
import tasks
import server/scenarios { main_host, read_file, run_command, start_command }
import ./helpers { line_study }
import ./main

with scenarios

// This is FIPS 180's example.
const abc_checksum = "ba7816bf8f01cfea414140de5dae2223b00361a396177a9cb410ff61f20015ad"

// The simulator's file holds abc. Every speed is too low, and the sweep takes 10 s.
fn with_simulator(program: Str, scene: fn()) {
  scenarios.run(
    main.main,
    autostart: false,
    files: [("study.json", line_study), ("sim", "abc")],
    () => {
      Exec.register(program, Script { steps: [:sleep(10s), :stdout(`{"skid": 1}`)] })
      scene()
    },
  )
}

fn command(program: Str) -> Text { "study.json --simulator {program} --out out" }

test "the simulator's name and checksum are on the record before any run ends" {
  with_simulator("./sim", () => {
    process = start_command(command("./sim"))
    _ = tasks.sleep(5s)
    expect read_file("out/simulator.json")
      == "\{\"program\":\"./sim\",\"sha256\":\"{abc_checksum}\"}\n"
    expect process.wait_for_exit(1m) == 0
  })
}

test "a name with no slash has no checksum, though a file here has that name" {
  with_simulator("sim", () => {
    expect run_command(command("sim")).exit_code == 0
    expect read_file("out/simulator.json") == `{"program":"sim","sha256":null}` + "\n"
  })
}

test "a simulator that can't be read has no checksum, and is still run" {
  with_simulator("./sim", () => {
    main_host().edit_disk(disk => disk.denied = ["sim"])
    expect run_command(command("./sim")).exit_code == 0 and Exec.calls.size == 3
    expect read_file("out/simulator.json") == `{"program":"./sim","sha256":null}` + "\n"
  })
}
