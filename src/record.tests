// Checks the record as the other side would: each file against what the simulator was asked and
// what it said. Nothing here calls the program's code, apart from main.
import exec { Script }
import json
import server/scenarios { run_command, write_file }
import ./helpers { box_study }
import ./machine { csv_files_in, on_machine, rows_of, text_of }

with scenarios

// A point of box_study, with its grip and its reaction time in tenths.
data Start { speed: Int, grip: Int, reaction: Int }

const starts: List<Start> = List.filled_by(60, n => {
  Start { speed: 40 + n / 12 * 10, grip: 5 + n / 3 % 4, reaction: 10 + n % 3 * 5 }
})

fn tenths(n: Int) -> Text { "{F64(n) / 10.0}" }

fn Start.arguments(self) -> List<Text> { ["{@speed}", tenths(@grip), tenths(@reaction)] }

fn Start.skid(self) -> Int { @speed / 5 + 13 - 2 * @grip }

fn Start.rest(self) -> Int { @speed / 2 + @reaction }

fn Start.output(self) -> Text { "\{\"rest\": {@rest()}, \"skid\": {@skid()}}\n" }

fn Start.misses(self) -> Text {
  var found = List<Text>()
  if @skid() < 10 { found.push("skid too low") }
  if @skid() > 14 { found.push("skid too high") }
  if @rest() < 40 { found.push("rest too low") }
  if @rest() > 50 { found.push("rest too high") }
  found.join("; ")
}

type StartIndex = Size where it < 60
type Mishaps = List<StartIndex> where it.size <= 12

// A start hangs once for each time that it's listed, and after that it may crash.
data Trouble { hangs: Mishaps, crashes: Mishaps }

// One launch of the simulator, and how the record ought to describe it.
data Launch { start: Start, attempt: Int, result: Text, why: Text }

fn Launch.has_answer(self) -> Bool { @result == "matches" or @result == "contradicts" }

fn Trouble.install(self, program: Str = "sim") {
  for at, start in starts {
    complaint = exec.ScriptStep.stderr("at {start.arguments().join(" ")}")
    answer = Script {
      steps: [complaint, :sleep(1s * (at % 7)), :stdout(start.output())],
      code: if @crashes.has(at) { 3 } else { 0 },
    }

    Exec.register(program, answer, start.arguments())
    for _ in 0..@hangs.count(listed => listed == at) {
      Exec.register_once(program, Script { steps: [complaint, :sleep(24h)] }, start.arguments())
    }
  }
}

// Works out how each launch that the machine saw has ended.
fn Trouble.launches(self) -> List<Launch> {
  var seen = List<Launch>()
  for call in Exec.calls {
    at = starts.find_where(start => start.arguments() == call[1..]) else panic("it's off the grid")
    start = starts[at]
    attempt = seen.count(earlier => earlier.start == start) + 1
    (result, why): (Text, Text) = if attempt <= @hangs.count(listed => listed == at) {
      ("hung", "it didn't finish within timeout_seconds")
    } else if @crashes.has(at) {
      ("failed", "it exited with code 3")
    } else {
      (if start.misses().is_empty() { "matches" } else { "contradicts" }, start.misses())
    }

    seen.push(Launch { start, attempt, result, why })
  }

  seen
}

// Each launch has a line for its start, and then one for its end, and there are no others.
fn check_journal(launches: [Launch]) {
  fields = ["speed", "grip", "reaction", "event", "why", "stdout", "stderr"]
  lines = text_of("out/journal.jsonl").lines().map(line => {
    entry = json.parse(line)
    (entry.at("attempt").int(), fields.map(field => copy entry.at(field).as_text() else ""))
  })

  expect lines.size == 2 * launches.size
  for launch in launches {
    place = launch.start.arguments()
    why = if launch.has_answer() { "" } else { launch.why }
    printed = if launch.result == "hung" { "" } else { launch.start.output() }
    own = lines.filter(line => line.0 == launch.attempt and line.1[..3] == place)
    expect own.map(line => copy line.1[3..])
      == [["start", "", "", ""], [launch.result, why, printed, "at {place.join(" ")}"]]
  }
}

fn check_tables(launches: [Launch]) {
  runs = rows_of("out/runs.csv")
  expected = launches.map(launch => {
    start = launch.start
    values: List<Text> = if launch.has_answer() {
      ["{start.skid()}", "{start.rest()}"]
    } else {
      ["", ""]
    }

    start.arguments() + ["{launch.attempt}", launch.result, launch.why] + values
  })

  expect runs.map(row => copy row[1..]).sorted() == expected.sorted()
  expect runs.map(row => row[0]) == List.filled_by(runs.size, at => "{at + 1}")
  expect rows_of("out/matches.csv")
    == runs.filter(row => row[5] == "matches").map(row => row[..4] + row[7..])
}

// Gives the bounds of rows that begin with a speed, a grip and a reaction time.
fn bounds_of(rows: [List<Text>]) -> Text {
  if rows.is_empty() { return "none" }
  axes = List.filled_by(3, axis => {
    values = rows.map(row => row[axis]).sorted_by(value => value.to_float() else panic("a number"))
    (low, high) = (values[0], values[values.size - 1])
    if low == high { low } else { "{low} to {high}" }
  })

  "within speed {axes[0]}, grip {axes[1]}, reaction {axes[2]}"
}

fn tally(regions: [List<Text>], verdicts: [Str]) -> Text {
  verdicts.map(verdict => "{regions.count(row => row[6] == verdict)} {verdict}").join(", ")
}

fn in_tenths(value: Str) -> Int {
  ((value.to_float() else panic("a number")) * 10.0).round().to_int() else panic("it's small")
}

// Has the summary's eighth line, if there should be one.
fn caution_for(ruled_out: [List<Text>]) -> List<Text> {
  var widths = List<Text>()
  for at, axis in ["speed", "grip", "reaction"] {
    spans = ruled_out.map(row => in_tenths(row[2 * at + 1]) - in_tenths(row[2 * at]))
    widths.push("{axis} {tenths(spans.max() else return [])}")
  }

  start = "Caution: a match can hide between samples, in ruled-out regions as wide as"
  ["{start} {widths.join(", ")}. Check with smaller steps."]
}

fn check_summary(launches: [Launch]) {
  matching = launches.filter(launch => launch.result == "matches")
  contradicting = launches.count(launch => launch.result == "contradicts")
  unanswered = launches.count(launch => launch.attempt == 1) - matching.size - contradicting
  regions = rows_of("out/resolved.csv") + rows_of("out/unresolved.csv")
  var open_corners = List<List<Text>>()
  for row in regions.filter(row => row[6] != "ruled_out") {
    open_corners.push([row[0], row[2], row[4]])
    open_corners.push([row[1], row[3], row[5]])
  }

  expect text_of("out/summary.txt").lines()[1..].map(line => copy line)
    == [
      "Runs: {launches.size} of a budget of 99",
      "Samples: {matching.size} matching, {contradicting} contradicting, {unanswered} with no answer",
      "Resolved regions: {tally(regions, ["matches", "ruled_out"])}",
      "Unresolved regions: {tally(regions, ["boundary", "failed_run", "unfinished"])}",
      "Matching samples: {bounds_of(matching.map(launch => launch.start.arguments()))}",
      "Not ruled out: {bounds_of(open_corners)}",
    ] + caution_for(regions.filter(row => row[6] == "ruled_out"))
}

fn check_sweep(trouble: Trouble) {
  on_machine([("study.json", box_study)], () => {
    trouble.install()
    expect run_command("study.json --simulator sim --out out").exit_code == 0
    launches = trouble.launches()
    check_journal(launches)
    check_tables(launches)
    check_summary(launches)
  })
}

test "the record has every launch, through hangs that end, hangs that don't and a crash" {
  check_sweep(Trouble { hangs: [0, 24, 24, 59, 59, 59], crashes: [24, 9] })
}

test "the record has every launch, whatever goes wrong with them" (trouble: Trouble) {
  check_sweep(trouble)
}

// The coarse grid has 12 points.
type Budget = Size where 12 <= it <= 99

// Runs a copy of the simulator that has this trouble, into a folder of this name.
fn sweep_as(name: Str, source: Str, budget: Budget, trouble: Trouble, options: Str = "") -> Text {
  write_file("{name}.sim", "the simulator")
  write_file("{name}.json", source.replace(`"budget": 99`, "\"budget\": {budget}"))
  trouble.install("./{name}.sim")
  result = run_command("{name}.json --simulator ./{name}.sim --out {name}{options}")
  expect result.exit_code == 0
  result.stdout
}

// The fine grid has 16 matches, so no sweep finds 17.
type Enough = Size where 1 <= it <= 17

// Compares a sweep that stops at enough matches with one that doesn't, and has the same trouble.
fn check_enough(trouble: Trouble, enough: Enough, jobs: Int) {
  on_machine([], () => {
    source = box_study.replace(`"budget"`, "\"enough_matches\": {enough}, \"budget\"")
    printed = sweep_as("out", source, 99, trouble, " --jobs {jobs}")
    launches = trouble.launches()
    check_journal(launches)
    check_tables(launches)
    check_summary(launches)

    whole = sweep_as("whole", box_study, 99, trouble)
    whole_runs = text_of("whole/runs.csv")
    expect whole_runs.starts_with(text_of("out/runs.csv"))
    if whole_runs.count(",matches,") >= enough {
      expect rows_of("out/matches.csv").size == enough
        and rows_of("out/runs.csv").last()?.get(5) == "matches"
    }

    if whole_runs.count(",matches,") < enough or whole_runs == text_of("out/runs.csv") {
      expect printed == whole
      expect csv_files_in("whole") == csv_files_in("out")
    } else {
      expect printed.starts_with("Stopped at enough matches, with regions still to refine.\n")
    }
  })
}

test "enough_matches only cuts a sweep short" (trouble: Trouble, enough: Enough, jobs: u8) {
  set_time_limit(120s)
  check_enough(trouble, enough, Int(jobs) % 8 + 1)
}

// Has the lines of a folder's journal that are of this start, each as these fields.
fn lines_of(folder: Str, start: Start, fields: [Str]) -> List<List<Text>> {
  text_of("{folder}/journal.jsonl").lines().filter_map(line => {
    entry = json.parse(line)
    place = ["speed", "grip", "reaction"].map(axis => copy entry.at(axis).text())
    if place != start.arguments() { return none }
    some(fields.map(field => copy entry.at(field).as_text() else ""))
  })
}

// Has when the start's run ended and what it printed, if the folder has its answer.
fn answer_from(folder: Str, start: Start) -> List<Text>? {
  line = try lines_of(folder, start, ["event", "time", "stdout", "stderr"]).last()
  if line[0] == "matches" or line[0] == "contradicts" { copy line[1..] } else { none }
}

// The first sweep has other evidence. The plain one answers at once wherever the first one did.
fn check_reuse(before: Trouble, today: Trouble, budgets: [Budget; 2], jobs: Int) {
  on_machine([], () => {
    _ = sweep_as("first", box_study.replace(`"measured": 12`, `"measured": 9`), budgets[0], before)
    printed = sweep_as("next", box_study, budgets[1], today, " --reuse first --jobs {jobs}")
    answers = starts.map(start => answer_from("first", start))
    eased = Trouble {
      hangs: Mishaps.of(today.hangs.filter(at => answers[at] is none)) else panic("it's shorter"),
      crashes: Mishaps.of(today.crashes.filter(at => answers[at] is none))
        else panic("it's shorter"),
    }

    plain = sweep_as("out", box_study, budgets[1], eased)
    expect csv_files_in("next") == csv_files_in("out")

    var reused = 0
    runs = rows_of("out/runs.csv")
    for at, start in starts {
      needed = runs.count(row => row[1..4] == start.arguments())
      launched =
        Exec.calls.count(call => call[0] == "./next.sim" and call[1..] == start.arguments())
      if needed > 0 and answers[at] is some(answer) {
        reused += 1
        expect launched == 0
        expect lines_of("next", start, ["event", "ran", "stdout", "stderr"])
          == [["reused"] + answer]
      } else {
        expect launched == needed and lines_of("next", start, []).size == 2 * needed
      }
    }

    expect printed.starts_with("{plain}Reused from earlier sweeps: {reused} of {runs.size} runs\n")
  })
}

test "an earlier hang or crash uses up no attempt, and an earlier answer avoids today's" {
  before = Trouble { hangs: [0, 24, 24, 59, 59, 59], crashes: [24, 9] }
  today = Trouble { hangs: [0, 0, 0, 59, 59, 24], crashes: [2, 9] }
  check_reuse(before, today, [30, 99], each(1, 8))
}

test "reuse saves only time" (before: Trouble, today: Trouble, budgets: [Budget; 2], jobs: u8) {
  set_time_limit(120s)
  check_reuse(before, today, budgets, Int(jobs) % 8 + 1)
}
