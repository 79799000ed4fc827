// These tests run the real main on a simulated machine.
import tasks
import server/scenarios {
  CommandResult, main_host, read_file, remove_file, run_command, start_command, write_file,
}
import ./helpers { hang, line_study, usual_skids }
import ./machine { csv_files_in, on_machine, script_skids }

with scenarios

fn command_into(out: Str, program: Str = "./sim") -> Text {
  "study.json --simulator {program} --out {out}"
}

// The folders one and two each have a whole sweep of seven runs.
fn after_two_sweeps(scene: fn()) {
  on_machine([("study.json", line_study), ("sim", "abc"), ("twin", "abc")], () => {
    for program in ["./sim", "./twin", "sim"] { script_skids(program, usual_skids, delay: 1s) }
    for out in ["one", "two"] { expect run_command(command_into(out)).exit_code == 0 }
    scene()
  })
}

fn launches_since() -> Int { Exec.calls.size - 14 }

// The sweep is refused with just this message, and launches and changes nothing.
fn expect_clean_refusal(arguments: Str, message: Str) {
  before = whole_disk()
  expect run_command(arguments) == CommandResult { exit_code: 2, stderr: "sweep: {message}\n" }
  expect launches_since() == 0 and whole_disk() == before
}

fn whole_disk() -> (Map<Text, List<u8>>, List<Text>) {
  var files = Map<Text, List<u8>>(), folders = List<Text>()
  main_host().edit_disk(disk => {
    files = disk.files
    folders = disk.folders.keys()
  })

  // The fake disk keeps a removed file for a while, under a name that no program can use.
  files.retain((name, _) => not name.starts_with("\0"))
  (files, folders)
}

test "the same simulator's answers are reused, whatever its name" {
  after_two_sweeps(() => {
    expect run_command("{command_into("out", each("./sim", "./twin"))} --reuse one").exit_code == 0
    expect launches_since() == 0 and read_file("out/runs.csv") == read_file("one/runs.csv")
  })
}

table Flaw          | why: Str {
  no_journal        | `"two/journal.jsonl": no such file or folder`
  journal_denied    | `"two/journal.jsonl": access is denied`
  journal_is_folder | `"two/journal.jsonl": it's a folder`
  no_record         | `"two/simulator.json": no such file or folder`
  torn_record       | "its simulator.json can't be read: must be JSON, but ends too soon"
  null_checksum     | "it has no checksum of its simulator"
  other_checksum    | "its simulator's checksum differs from today's"
  summary_warns     | "its summary warns that the simulator's file changed"
  summary_denied    | `"two/summary.txt": access is denied`
}

fn Flaw.make(self) {
  match self {
    :no_journal => remove_file("two/journal.jsonl")
    :journal_denied => main_host().edit_disk(disk => disk.denied = ["two/journal.jsonl"])
    :journal_is_folder => {
      remove_file("two/journal.jsonl")
      write_file("two/journal.jsonl/inner", "")
    }
    :no_record => remove_file("two/simulator.json")
    :torn_record => write_file("two/simulator.json", `{"program":"./sim"`)
    :null_checksum => write_file("two/simulator.json", `{"program":"./sim","sha256":null}`)
    :other_checksum => write_file("two/simulator.json", `{"program":"./sim","sha256":"0123"}`)
    :summary_warns => write_file("two/summary.txt", "Runs: 7\n{simulator_warning}\n")
    :summary_denied => main_host().edit_disk(disk => disk.denied = ["two/summary.txt"])
  }
}

test "one folder's flaw refuses the sweep, wherever that folder is named" {
  after_two_sweeps(() => {
    flaw = each(Flaw.all)
    flaw.make()
    folders = each("--reuse one --reuse two", "--reuse two --reuse one")
    expect_clean_refusal("{command_into("out")} {folders}", "can't reuse two: {flaw.why}")
  })
}

test "a folder that isn't there is refused, even if it's the new one" {
  after_two_sweeps(() => {
    expect_clean_refusal(
      "{command_into("out")} --reuse out",
      `can't reuse out: "out": no such file or folder`,
    )
  })
}

test "nothing is reused if today's simulator has no checksum, even if the earlier one had none" {
  after_two_sweeps(() => {
    why = "today's simulator has no checksum, as its name has no slash or its file can't be read"
    expect_clean_refusal("{command_into("out", "sim")} --reuse two", "can't reuse two: {why}")
    Flaw.null_checksum.make()
    expect_clean_refusal(
      "{command_into("out", "sim")} --reuse two",
      "can't reuse two: {Flaw.null_checksum.why}",
    )
  })
}

test "the new results can't go in an earlier folder, or below it" {
  after_two_sweeps(() => {
    expect_clean_refusal("{command_into("one")} --reuse one", "one isn't empty")
    expect_clean_refusal(
      "{command_into("./two/more/out")} --reuse one --reuse two",
      "can't reuse two: ./two/more/out is inside it",
    )
  })
}

test "a sweep whose simulator changed is refused, though the change has been undone" {
  after_two_sweeps(() => {
    process = start_command(command_into("changed"))
    _ = tasks.sleep(1500ms)
    write_file("sim", "abd")
    expect process.wait_for_exit(1m) == 1
    write_file("sim", "abc")
    expect run_command("{command_into("out")} --reuse changed").stderr
      == "sweep: can't reuse changed: {Flaw.summary_warns.why}\n"
  })
}

test "the count of reused answers is given even if it's 0, and retries count as runs" {
  after_two_sweeps(() => {
    write_file("one/journal.jsonl", "")
    Exec.register_once("./sim", hang, ["60"])
    expect run_command("{command_into("out")} --reuse one").stdout.lines().last()
      == "Reused from earlier sweeps: 0 of 8 runs"
  })
}

test "a sweep that was killed is continued" {
  after_two_sweeps(() => {
    process = start_command(command_into("killed"))
    _ = tasks.sleep(1500ms)
    process.signal(:kill)
    expect process.wait_for_exit(1m) == 137 and read_file("killed/summary.txt") is none
    expect launches_since() == 5

    // Only the coarse grid's three runs had ended.
    expect run_command("{command_into("out")} --reuse killed").exit_code == 0
    expect launches_since() == 9 and read_file("out/runs.csv") == read_file("one/runs.csv")
  })
}

fn expect_usual_reports(folder: Str) { expect csv_files_in(folder) == csv_files_in("one") }

test "whatever failed in an earlier sweep, it's refused or else continued to the usual reports" {
  set_time_limit(120s)
  after_two_sweeps(() => {
    _ = simulate(() => run_command(command_into("shaky")))

    // These come first, since a power cut after the next sweep may undo what wasn't synced.
    has_journal = read_file("shaky/journal.jsonl") is not none
    has_checksum = read_file("shaky/simulator.json") == read_file("one/simulator.json")
    has_warning = (read_file("shaky/summary.txt") else "").contains("Warning")
    result = run_command("{command_into("out")} --reuse shaky")
    if has_journal and has_checksum and not has_warning {
      expect result.exit_code == 0
      expect_usual_reports("out")
    } else {
      expect result.exit_code == 2 and read_file("out/study.json") is none
    }
  })
}

test "whatever fails while answers are reused, none is launched, and their folder is left alone" {
  after_two_sweeps(() => {
    before = files_in("one")
    result = simulate(() => run_command("{command_into("out")} --reuse one"))
    expect launches_since() == 0 and files_in("one") == before
    if result.exit_code == 0 {
      expect_usual_reports("out")
      expect (read_file("out/journal.jsonl") else "").count(`"event":"reused"`) == 7
    }
  })
}

fn files_in(folder: Str) -> Map<Text, List<u8>> {
  var files = whole_disk().0
  files.retain((name, _) => name.starts_with("{folder}/"))
  files
}

test "two sweeps can reuse one that's still running" {
  after_two_sweeps(() => {
    running = start_command(command_into("live"))
    _ = tasks.sleep(1500ms)
    results = simulate(only: [], () => {
      tasks.map_index(2, at => run_command("{command_into("out{at}")} --reuse live"))
    })

    expect running.wait_for_exit(1m) == 0 and results.all(result => result.exit_code == 0)
    for folder in ["live", "out0", "out1"] { expect_usual_reports(folder) }
  })
}

test "the earlier folder named first gives the time of the run, through later reuse too" {
  after_two_sweeps(() => {
    (first, second): (Str, Str) = each(("one", "two"), ("two", "one"))
    expect run_command("{command_into("out")} --reuse {first} --reuse {second}").exit_code == 0
    expect run_command("{command_into("again")} --reuse out").exit_code == 0
    expect times_in("out", "ran") == times_in(first, "time")
    expect times_in("out", "ran") != times_in(second, "time")
    expect times_in("again", "ran") == times_in(first, "time")
  })
}

// Has this field of each speed's last line.
fn times_in(folder: Str, field: Str) -> Map<Text, Text> {
  var times = Map<Text, Text>()
  for line in (read_file("{folder}/journal.jsonl") else "").lines() {
    entry = json.parse(line)
    times[entry.at("speed").text()] = entry.at(field).text()
  }

  times
}
