import exec { FakeExec, FakeStreams, Script, Scripts }
import io
import json
import system { FakeDisk }
import ./evidence
import ./helpers { answer_at, earlier_with, hang, line_study, skid_of }

with Exec, Scripts = FakeExec.new(),
  Net = FakeStreams.new(),
  Fs, Disk, FileInfo, FileControl = FakeDisk.new()

// The skid is a fifth of the speed, so the speeds from 50 to 70 match.
fn answer_after(delay: Duration, speed: Int) {
  Exec.register("sim", skid_of(F64(speed / 5), delay), ["{speed}"])
}

fn answer_all() {
  for speed in 40..=80 by 5 { answer_after(1s, speed) }
}

fn sweep_line(jobs: Int, budget: Size = 20) -> (Plan, Ending) {
  sweep_study(Study { ..study.read(line_study), budget }, jobs)
}

fn sweep_study(given: Study, jobs: Int, take earlier: Earlier? = none) -> (Plan, Ending) {
  swept = Sweep {
    study: given,
    program: "sim",
    journal: Journal.new(io.open_to_write("journal")),
    jobs,
    earlier,
  }.run()

  (swept.plan, swept.ending)
}

// Lists each sample's speed and result, with a + for each retry.
fn outcomes_in(progress: Plan) -> Text {
  progress.samples()
    .map(sample => {
      "{40 + 5 * sample.point.speed}{"+".repeat(sample.retries)} {sample.outcome.label()}"
    })
    .join(", ")
}

fn journal_events(speed: Str) -> List<Text> {
  var events = List<Text>()
  for line in io.read_text("journal").lines() {
    entry = json.parse(line)
    if entry.at("speed").text() == speed { events.push(entry.at("event").text()) }
  }

  events
}

test "simulators run side by side, but no more than the limit" {
  Exec.register("sim", skid_of(12, 10s))
  (jobs, rounds) = each((1, 3), (2, 2), (3, 1))
  started = Clock.monotonic()
  _ = sweep_line(jobs)
  expect (Clock.monotonic() - started).seconds() / 10 == rounds
}

test "a hang is retried, and both runs are in the journal" {
  answer_all()
  Exec.register_once("sim", hang, ["60"])
  (progress, ending) = sweep_line(4)
  expect outcomes_in(progress)
    == "40 contradicts, 60+ matches, 80 contradicts, 50 matches, 70 matches, 45 contradicts, 75 contradicts"
  expect ending == :finished and Exec.calls.size == 8
  expect journal_events("60") == ["start", "hung", "start", "matches"]
}

test "a point that always hangs is given up on, and a crash isn't retried" {
  answer_all()
  Exec.register("sim", hang, ["40"])
  Exec.register("sim", Script { code: 1 }, ["80"])
  var progress = sweep_line(4).0
  expect outcomes_in(progress)
    == "40++ hung, 60 matches, 80 failed, 50 matches, 70 matches, 45 contradicts, 75 contradicts"
  expect Exec.calls.size == 9
  expect progress.regions().map(region => region.verdict)
    == [:failed_run, :boundary, :matches, :matches, :boundary, :failed_run]
}

test "the same points are chosen whatever order the runs finish in" (delays: [u8; 9], jobs: u8) {
  for at, delay in delays { answer_after(100ms * Int(delay), 40 + 5 * at) }
  for speed in ["80", "50"] { Exec.register_once("sim", hang, [speed]) }
  (progress, _) = sweep_line(Int(jobs) % 4 + 1, budget: 8)
  expect outcomes_in(progress)
    == "40 contradicts, 60 matches, 80+ contradicts, 50+ matches, 70 matches, 45 contradicts"
  expect Exec.calls.size == 8
}

const troubles: List<Script> = [
  hang,
  Script { steps: [:sleep(24h)], ignores_signals: true },
  Script { steps: [:sleep(10s)], code: 3 },
  Script { steps: [:sleep(10s), :stdout("no JSON")] },
  Script { steps: [:sleep(10s), :stdout(" ".repeat(101))] },
]

// The other speeds take 23 s each, so whenever 40 hangs or crashes, one of them is under way and
// more are waiting for their turn.
test "one point's hang or crash never stops another's run" {
  for speed in 45..=80 by 5 { answer_after(23s, speed) }
  Exec.register("sim", troubles[each(0..troubles.size)], ["40"])
  source = line_study.replace(`"coarse_step": 20`, `"coarse_step": 5`)
  given = Study { ..study.read(source), budget: 99, attempts: each(1, 3), max_output_bytes: 100 }
  (progress, ending) = sweep_study(given, jobs: 2)
  expect progress.samples().map(sample => sample.is_answered()) == [false] + List.filled(8, true)
  expect ending == :finished and Exec.calls.count(call => call[1] != "40") == 8
}

test "a simulator that can't start stops the sweep, and the others with it" {
  answer_all()
  Exec.register("sim", Script { runnable: false }, ["60"])
  (progress, ending) = sweep_line(2)
  expect outcomes_in(progress) == "40 interrupted, 60 not_started"
  expect ending == :cannot_start("it isn't a program")
}

test "a cancel stops the runs under way, and records them" {
  answer_all()
  (progress, ending) = tasks.cancel_when(() => sweep_line(2), () => { _ = tasks.sleep(500ms) })
  expect outcomes_in(progress) == "40 interrupted, 60 interrupted" and ending == :interrupted
  expect journal_events("60") == ["start", "interrupted"] and journal_events("80").is_empty()
}

// Earlier sweeps got the usual answers at these speeds.
fn sweep_after(speeds: [Int], jobs: Int, budget: Size = 20) -> (Plan, Ending) {
  given = Study { ..study.read(line_study), budget }
  answers = speeds.map(speed => answer_at(evidence.Amount(speed), "\{\"skid\": {speed / 5}}"))
  sweep_study(given, jobs, earlier_with(given, answers))
}

test "an earlier answer takes a launch's place, and one run of the budget" {
  answer_all()
  Exec.register("sim", hang, ["60"])
  Exec.register_once("sim", hang, ["80"])
  (progress, _) = sweep_after([60, 70, 75], jobs: each(1, 4), budget: 6)
  expect outcomes_in(progress)
    == "40 contradicts, 60 matches, 80+ contradicts, 50 matches, 70 matches"
  expect Exec.calls.map(call => call[1]).sorted() == ["40", "50", "80", "80"]
  expect journal_events("60") == ["reused"] and journal_events("75").is_empty()
}

// What an earlier sweep knew of a speed, and what the simulator does there today.
data Prospect { is_known: Bool, delay: u8, hangs_once: Bool }

// Reading a simulator's output shares one core with all else, and its timeout runs meanwhile.
test "while a simulator runs, the sweep works only on its launches" (
  prospects: [Prospect; 9],
  jobs: u8,
) {
  var known = List<Int>()
  for at, prospect in prospects {
    speed = 40 + 5 * at
    answer_after(100ms * Int(prospect.delay), speed)
    if prospect.hangs_once { Exec.register_once("sim", hang, ["{speed}"]) }
    if prospect.is_known { known.push(speed) }
  }

  (progress, _) = sweep_after(known, Int(jobs) % 4 + 1)
  expect outcomes_in(progress).replace("+", "")
    == "40 contradicts, 60 matches, 80 contradicts, 50 matches, 70 matches, 45 contradicts, 75 contradicts"

  var running = 0
  for line in io.read_text("journal").lines() {
    match json.parse(line).at("event").text() {
      "start" => running += 1
      "matches" | "contradicts" | "hung" => running -= 1
      else => expect running == 0
    }
  }
}

test "simulators run side by side, though reused points come between them" {
  Exec.register("sim", skid_of(12, 10s))
  started = Clock.monotonic()
  _ = sweep_after([60], jobs: 2)
  expect (Clock.monotonic() - started).seconds() / 10 == 1
}

test "a sweep fails if a reused answer can't go in its journal" {
  Disk.free_bytes = 0
  expect sweep_after([40, 60, 80], jobs: 2) fails io.Error { reason: :full, .. }
  expect Exec.calls.is_empty()
}

fn line_study_until(enough_matches: Int) -> Study {
  Study { ..study.read(line_study), enough_matches }
}

test "no run follows the last match, whatever order the runs finish in" (
  delays: [u8; 9],
  jobs: u8,
) {
  for at, delay in delays { answer_after(100ms * Int(delay), 40 + 5 * at) }
  Exec.register_once("sim", hang, ["50"])
  (progress, ending) = sweep_study(line_study_until(2), Int(jobs) % 4 + 1)
  expect outcomes_in(progress) == "40 contradicts, 60 matches, 80 contradicts, 50+ matches"
  expect ending == :finished and Exec.calls.size == 5 and journal_events("70").is_empty()
}

test "as many simulators run side by side as there are matches still to find" {
  Exec.register("sim", skid_of(99, 10s))
  (enough, rounds) = each((1, 3), (2, 2), (3, 1))
  started = Clock.monotonic()
  _ = sweep_study(line_study_until(enough), jobs: 8)
  expect (Clock.monotonic() - started).seconds() / 10 == rounds
}

test "an earlier match counts only once it's reused" {
  answer_all()
  given = line_study_until(2)

  // The sweep ends before it comes to 70, and never comes to 55.
  answers = [55, 60, 70].map(speed => answer_at(evidence.Amount(speed), `{"skid": 12}`))
  (progress, _) = sweep_study(given, each(1, 4), earlier_with(given, answers))
  expect outcomes_in(progress) == "40 contradicts, 60 matches, 80 contradicts, 50 matches"
  expect Exec.calls.map(call => call[1]).sorted() == ["40", "50", "80"]
  expect journal_events("60") == ["reused"] and journal_events("70").is_empty()
}
