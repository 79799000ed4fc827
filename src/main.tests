// These tests run the real main on a simulated machine.
import exec { Script }
import tasks
import server/scenarios {
  CommandResult, main_host, read_file, run_command, start_command, write_file,
}
import ./helpers { hang, line_study, skid_of, usual_skids }
import ./machine { has_csv_files, on_machine, rows_of, script_skids, script_speed, text_of }

const command = "study.json --simulator sim --out out"

with scenarios

// The speeds from 50 to 70 match, and each run takes a second.
fn with_line_study(scene: fn()) {
  on_machine([("study.json", line_study)], () => {
    script_skids("sim", usual_skids, delay: 1s)
    scene()
  })
}

// Has the lines of a CSV file in the results, below its header.
fn listed_in(name: Str) -> List<Text> { text_of("out/{name}").lines()[1..].map(line => copy line) }

test "a sweep writes its matches, its regions and all its runs" {
  with_line_study(() => {
    Exec.register_once("sim", hang, ["60"])
    script_speed("sim", 75, Script { code: 9 })
    result = run_command(command)
    expect result.exit_code == 0 and result.stderr == ""
    expect read_file("out/summary.txt") == result.stdout
      and read_file("out/study.json") == line_study
    expect listed_in("matches.csv") == ["3,60,0.7,1,12", "5,50,0.7,1,10", "6,70,0.7,1,14"]
    expect listed_in("resolved.csv") == [
      "40,45,0.7,0.7,1,1,ruled_out",
      "50,60,0.7,0.7,1,1,matches",
      "60,70,0.7,0.7,1,1,matches",
    ]
    expect listed_in("unresolved.csv") == [
      "45,50,0.7,0.7,1,1,boundary",
      "70,75,0.7,0.7,1,1,failed_run",
      "75,80,0.7,0.7,1,1,failed_run",
    ]
    expect listed_in("runs.csv").size == 8 and Exec.calls.size == 8
  })
}

test "the summary says that the budget ran out if it left no room to retry a hang" {
  with_line_study(() => {
    // The cell beside the hang is unfinished, unless it's at the fine steps already.
    (fine_step, headline): (Int, Str) = each(
      (20, "The budget ran out before a run that hung could be retried."),
      (5, "The budget ran out with regions still to refine."),
    )
    source = line_study.replace(`"fine_step": 5`, "\"fine_step\": {fine_step}")
    write_file("study.json", source.replace(`"budget": 20`, `"budget": 3`))
    script_speed("sim", 60, skid_of(9))
    Exec.register_once("sim", hang, ["80"])
    expect run_command(command).stdout.lines()[0] == headline
  })
}

test "a mistake in the input is refused before anything is run or written" {
  with_line_study(() => {
    Exec.only_scripts = true
    write_file("small.json", line_study.replace(`"budget": 20`, `"budget": 2`))
    (arguments, message): (Str, Str) = each(
      (
        "small.json --simulator sim",
        "small.json: the coarse grid needs 3 runs, but the budget is 2",
      ),
      ("lost.json --simulator sim", `"lost.json": no such file or folder`),
      ("study.json --simulator lost", "can't run lost: no such file or folder"),
    )
    expect run_command("{arguments} --out out")
      == CommandResult { exit_code: 2, stderr: "sweep: {message}\n" }
    expect Exec.calls.is_empty() and read_file("out/study.json") is none
  })
}

test "an earlier sweep's folder is left alone" {
  with_line_study(() => {
    write_file("out/runs.csv", "earlier")
    expect run_command(command)
      == CommandResult { exit_code: 2, stderr: "sweep: out isn't empty\n" }
    expect read_file("out/runs.csv") == "earlier"
  })
}

test "of two sweeps that start into one folder, only one runs" {
  with_line_study(() => {
    results = simulate(only: [], () => tasks.map_index(2, _ => run_command(command)))
    expect results.map(result => result.exit_code).sorted() == [0, 2] and Exec.calls.size == 7
  })
}

test "a sweep whose folder is moved reports there, and leaves the next sweep's record alone" {
  with_line_study(() => {
    script_speed("sim", 40, skid_of(8, 20s))
    write_file("next.json", line_study.replace(`"from": 40`, `"from": 80`))
    first = start_command(command)
    _ = tasks.sleep(5s)
    main_host().edit_disk(disk => {
      with Fs, Disk, FileInfo, FileControl = edit disk {
        expect Fs.rename(:path("out"), :path("moved")) is :done
      }
    })

    next = run_command("next.json --simulator sim --out out")
    expect next.exit_code == 0 and first.wait_for_exit(1m) == 0
    expect listed_in("runs.csv") == ["1,80,0.7,1,1,contradicts,skid too high,16"]
    expect read_file("out/summary.txt") == next.stdout
    expect read_file("moved/summary.txt") == first.stdout()
    expect has_csv_files("moved")
  })
}

test "a simulator that stops starting leaves reports that say so" {
  with_line_study(() => {
    script_speed("sim", 45, Script { runnable: false })
    result = run_command(command)
    expect result.exit_code == 1 and result.stdout.starts_with("Incomplete: the simulator couldn't")
    expect listed_in("matches.csv").size == 3
    expect (read_file("out/journal.jsonl") else "").contains(`"event":"not_started","speed":"45"`)
  })
}

test "whatever fails, every launch is on the record and no match is ruled out" {
  with_line_study(() => {
    _ = simulate(() => run_command(command))
    journal = read_file("out/journal.jsonl") else ""
    for call in Exec.calls {
      expect journal.contains(`"event":"start","speed":"` + call[1])
    }

    if read_file("out/summary.txt") is none { return }

    expect Exec.calls.size <= listed_in("runs.csv").size <= 20
    expect journal.lines().size == 2 * listed_in("runs.csv").size
    for row in rows_of("out/runs.csv") {
      expect journal.contains("\"event\":\"{row[5]}\",\"speed\":\"{row[1]}\"")
    }

    for row in listed_in("resolved.csv").filter(row => row.ends_with("ruled_out")) {
      expect row.starts_with("40,45,") or row.starts_with("75,80,")
    }
  })
}

test "a signal stops the simulators, and the runs so far are reported" {
  with_line_study(() => {
    script_speed("sim", 50, Script { steps: [:sleep(24h)], ignores_signals: true })
    process = start_command(command)
    _ = tasks.sleep(10s)
    process.signal(:term)
    expect process.wait_for_exit(1m) == 143
    expect listed_in("runs.csv")[3..]
      == ["4,50,0.7,1,1,interrupted,the sweep was stopped,", "5,70,0.7,1,1,matches,,14"]
    expect listed_in("resolved.csv") == ["60,70,0.7,0.7,1,1,matches"]
    expect (read_file("out/summary.txt") else "").starts_with(
      "Incomplete: the sweep was interrupted"
    )
  })
}
