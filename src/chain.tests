// Generates chains of sweeps that reuse each other, and checks their warnings against what really
// happened. Each run prints which simulator made it, so the truth doesn't rest on the journal's
// word.
import exec { Script }
import json { Json }
import server/scenarios
import ./helpers { line_study }
import ./machine { on_machine, rows_of, script_speed, sweep_with, text_of }

with scenarios

// All three have the same checksum, and the first two are the same file.
const names: List<Text> = ["dry/run", "./dry/run", "wet/run"]

type Choice = Size where it < 3

// One sweep in a chain. It reuses all the sweeps before it, apart from those that it skips.
data Link {
  name: Choice = 0,
  step: Choice = 0,
  evidence: Choice = 0,
  drift: Choice = 0,
  skips: [Bool; 3] = [false; 3],
  is_newest_first: Bool = false,
}

type Chain = List<Link> where it.size <= 4

fn Link.program(self) -> Text { names[@name] }

fn Link.measured(self) -> Int { [14, 13, 12][@evidence] }

// The skid peaks between the coarse points. Drift changes it, so sweeps may dispute each other.
fn Link.install(self, folder: Str) {
  for at, skid in [10, 12, 14, 13, 11, 14, 13, 9, 8] {
    written = ["{skid}", "{skid}.25", "{skid - at % 3}"][@drift]
    steps: List<exec.ScriptStep> = [
      :stderr("{@program()} for {folder}"),
      :stdout("\{\"skid\": {written}}"),
    ]
    script_speed(@program(), 40 + 5 * at, Script { steps })
  }
}

// Returns the summary's warnings.
fn Link.sweep(self, folder: Str, earlier: [Text]) -> List<Text> {
  @install(folder)
  source = line_study
    .replace(`"coarse_step": 20`, "\"coarse_step\": {[20, 10, 5][@step]}")
    .replace(`12, "tolerance": 2.5`, "{@measured()}, \"tolerance\": 0.5")
  options = earlier.map(name => " --reuse {name}").join("")
  result = sweep_with(source, "--out {folder}{options}", @program())
  expect result.exit_code == 0
  result.stdout.lines().filter(line => line.starts_with("Warning")).map(line => copy line)
}

data Line is Json { event: Text, speed: Text, program: Text?, stdout: Text, stderr: Text }

fn Line.maker(self) -> Str { @stderr.cut(' ').0 }

// Leaves out the lines that start a run.
fn lines_in(folder: Str) -> List<Line> {
  text_of("{folder}/journal.jsonl").lines().filter_map(text => json.try_decode<Line>(text))
}

fn check_names(link: Link, folder: Str, warnings: [Text]) {
  lines = lines_in(folder)
  for line in lines.filter(line => line.event is "reused" | "kept") {
    expect line.program == line.maker()
  }

  count = lines.count(line => line.event == "reused" and line.maker() != link.program())
  warning = "Warning: {count} of the reused runs came from a simulator with another name,"
    + " given in the journal."
  expect warnings.count(line => line.contains("another name")) == min(count, 1)
  if count > 0 { expect warnings[0] == warning }
}

fn number(text: Str) -> F64 { text.to_float() else panic("it's a number") }

// This tells one run from every other, wherever its answer has been copied to.
fn Line.run(self) -> Text { "{@speed}: {@stdout} from {@stderr}" }

// The journal keeps each earlier answer that fits where this sweep rules out, once, and no other.
fn check_kept(link: Link, folder: Str, earlier: [Text], warnings: [Text]) {
  ruled_out = rows_of("{folder}/resolved.csv").filter(row => row[6] == "ruled_out")
  overruled = earlier.flat_map(name => lines_in(name)).filter(line => {
    skid = json.parse(line.stdout).at("skid").float()
    (skid - F64(link.measured())).abs() <= 0.5
      and ruled_out.any(row => number(row[0]) <= number(line.speed) <= number(row[1]))
  })

  kept = lines_in(folder).filter(line => line.event == "kept")
  expect kept.map(line => line.run()).sorted()
    == Set.of(overruled.map(line => line.run())).keys().sorted()
  expect warnings.any(line => line.contains("earlier answers fit")) == not overruled.is_empty()
}

fn check_chain(chain: [Link]) {
  on_machine([("dry/run", "./model"), ("wet/run", "./model")], () => {
    for at, link in chain {
      var earlier = List<Text>()
      for other in 0..at {
        if not link.skips[other] { earlier.push("sweep{other}") }
      }

      if link.is_newest_first { earlier.reverse() }
      folder = "sweep{at}"
      warnings = link.sweep(folder, earlier)

      // Repeating a sweep from its own results alone loses no warning.
      expect link.sweep("repeat{at}", [folder]) == warnings
      check_names(link, folder, warnings)
      check_kept(link, folder, earlier, warnings)
    }
  })
}

test "the warnings about reuse tell the truth, however long the chain of sweeps" (chain: Chain) {
  set_time_limit(120s)
  check_chain(chain)
}

test "answers that fit are kept though they dispute each other, or come by two routes" {
  fine = Link { step: 2 }
  afresh = Link { ..fine, name: 2, drift: each(0, 1, 2), skips: [true; 3] }
  coarse = Link { evidence: each(0, 1, 2), is_newest_first: each(false, true) }
  check_chain([fine, afresh, coarse, coarse])
}
