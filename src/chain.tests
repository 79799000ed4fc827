// Generates chains of sweeps that reuse each other, and checks their warnings against what really
// happened. Each run prints which simulator made it, so the truth doesn't rest on the journal's
// word.
import exec { Script }
import json { Json }
import server/scenarios { read_file, run_command, write_file }
import ./helpers { line_study }
import ./main

with scenarios

// All three have the same checksum, and the first two are the same file.
const names: List<Text> = ["dry/run", "./dry/run", "wet/run"]

type Choice = Size where it < 3

// One sweep in a chain. It reuses the sweep before it, after any others that it names.
data Link { name: Choice, step: Choice, evidence: Choice, drift: Choice, others: [Choice?; 2] }

type Chain = List<Link> where it.size <= 4

fn Link.program(self) -> Text { names[@name] }

fn Link.measured(self) -> Int { [14, 13, 12][@evidence] }

// The skid peaks between the coarse points. Drift changes it, so sweeps may dispute each other.
fn Link.install(self, folder: Str) {
  for at, skid in [10, 12, 14, 13, 11, 14, 13, 9, 8] {
    written = ["{skid}", "{skid}.25", "{skid - at % 3}"][@drift]
    steps: List<exec.ScriptStep> = [
      :stderr("{@program()} for {folder}"),
      :stdout("\{\"skid\": {written}}"),
    ]
    Exec.register(@program(), Script { steps }, ["{40 + 5 * at}"])
  }
}

// Returns the summary's warnings.
fn Link.sweep(self, folder: Str, earlier: [Text]) -> List<Text> {
  @install(folder)
  source = line_study
    .replace(`"coarse_step": 20`, "\"coarse_step\": {[20, 10, 5][@step]}")
    .replace(`12, "tolerance": 2.5`, "{@measured()}, \"tolerance\": 0.5")
  write_file("study.json", source)
  options = earlier.map(name => " --reuse {name}").join("")
  result = run_command("study.json --simulator {@program()} --out {folder}{options}")
  expect result.exit_code == 0
  result.stdout.lines().filter(line => line.starts_with("Warning")).map(line => copy line)
}

data Line is Json { event: Text, program: Text?, stderr: Text }

fn Line.maker(self) -> Str { @stderr.cut(' ').0 }

// Leaves out the lines that start a run.
fn lines_in(folder: Str) -> List<Line> {
  journal = read_file("{folder}/journal.jsonl") else panic("{folder} has no journal")
  journal.lines().filter_map(text => json.try_decode<Line>(text))
}

fn check_names(link: Link, folder: Str, warnings: [Text]) {
  reused = lines_in(folder).filter(line => line.event == "reused")
  for line in reused { expect line.program == line.maker() }

  count = reused.count(line => line.maker() != link.program())
  warning = "Warning: {count} of the reused runs came from a simulator with another name,"
    + " given in the journal."
  expect warnings.count(line => line.contains("another name")) == min(count, 1)
  if count > 0 { expect warnings[0] == warning }
}

fn check_chain(chain: [Link]) {
  files: List<(Str, [u8])> = [("dry/run", "./model"), ("wet/run", "./model")]
  scenarios.run(main.main, autostart: false, files: files, () => {
    for at, link in chain {
      named = link.others.filter_map(other => other).map(other => Int(other)) + [at - 1]
      earlier = named.filter(other => 0 <= other < at).map(other => "sweep{other}")
      warnings = link.sweep("sweep{at}", earlier)
      check_names(link, "sweep{at}", warnings)
    }
  })
}

test "the warnings about reuse tell the truth, however long the chain of sweeps" (chain: Chain) {
  set_time_limit(120s)
  check_chain(chain)
}
