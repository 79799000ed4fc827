import sim
import system { FakeDisk }
import time
import ./helpers { answer }
import ./samples { Outcome }

with Fs, Disk, FileInfo, FileControl = FakeDisk.new()

fn scenario_of(speed: Int) -> Scenario {
  Scenario { speed: "{speed}", grip: "0.7", reaction: "1.5" }
}

// Has none for a line that isn't a whole entry.
fn entries() -> List<Entry?> {
  io.read("journal").utf8_lossy().lines().map(line => json.try_decode<Entry>(line))
}

test "a run's two lines give its scenario and attempt, how it ended and all that it printed" {
  sim.set_max_delay(0ms)
  journal = Journal.new(io.open_to_write("journal"))
  journal.note_start(scenario_of(40), 2)
  started = Clock.now()
  _ = tasks.sleep(5s)
  crash = Run { outcome: :failed("it crashed"), output: "one\n\"two\"\n", errors: "no grip" }
  journal.note_end(scenario_of(40), 2, crash)

  run = `"speed":"40","grip":"0.7","reaction":"1.5","attempt":2`
  printed = `"stdout":"one\n\"two\"\n","stderr":"no grip"`
  expect io.read_text("journal") == """
    \{"time":"{started}","event":"start",{run}}
    \{"time":"{Clock.now()}","event":"failed",{run},"why":"it crashed",{printed}}

    """
}

test "a line that didn't fit on the disk doesn't spoil the next" {
  journal = Journal.new(io.open_to_write("journal"))
  Disk.free_bytes = 1000
  noisy = Run { outcome: :hung, output: "x".repeat(2000), errors: "" }
  expect journal.note_end(scenario_of(40), 1, noisy) fails io.Error { reason: :full, .. }

  Disk.free_bytes = 1000
  journal.note_end(scenario_of(60), 1, Run { outcome: :interrupted, output: "", errors: "" })
  expect entries().map(line => line?.event else "torn") == ["torn", "interrupted"]
}

test "whatever fails, each line that was saved survives a power cut" {
  journal = Journal.new(io.open_to_write("journal"))
  saved = simulate(() => tasks.map_index(3, speed => {
    journal.note_start(scenario_of(speed), 1) catch _ { return none }
    some(speed)
  }))

  Disk.restart(Sim.below(9))
  for speed in saved.filter_map(speed => speed) {
    expect entries().count(line => line?.speed == "{speed}") == 1
  }
}

fn answers() -> List<Answer> {
  io.read("journal").split('\n').filter_map(line => answer_in(line, "./sim"))
}

test "an answer reads back with all that it printed" (output: Text, errors: Text) {
  sim.set_max_delay(0ms)
  journal = Journal.new(io.open_to_write("journal"))
  journal.note_start(scenario_of(40), 2)
  _ = tasks.sleep(5s)
  outcome = answer([each(:within, :too_low)])
  journal.note_end(scenario_of(40), 2, Run { outcome, output, errors })
  place = Place { speed: 40, grip: 0.7, reaction: 1.5 }
  expect answers() == [Answer { place, ran: Clock.now(), program: "./sim", output, errors }]
}

test "a run that didn't end cleanly is no answer, whatever it printed" {
  outcome: Outcome = each(:hung, :failed("it crashed"), :not_started("no room"), :interrupted)
  journal = Journal.new(io.open_to_write("journal"))
  journal.note_end(scenario_of(40), 1, Run { outcome, output: `{"skid": 12}`, errors: "" })
  expect answers().is_empty()
}

const reused_line = `{"time":"2027-01-06T10:00:00Z","event":"reused","speed":"52.5","grip":"0.7",`
  + `"reaction":"1","attempt":1,"stdout":"{}","stderr":"é","ran":"2027-01-05T09:00:01.000001Z",`
  + `"program":"old/sim"}`

test "an answer that was reused keeps the time of its run" {
  expect answer_in(reused_line, "./sim")?.ran == time.parse("2027-01-05T09:00:01.000001Z")
}

test "an answer that's reused again gets the same line, with today's time" {
  sim.set_max_delay(0ms)
  journal = Journal.new(io.open_to_write("journal"))
  journal.note_reuse(answer_in(reused_line, "./sim") else panic("it's an answer"))
  expect io.read_text("journal")
    == reused_line.replace("2027-01-06T10:00:00Z", "{Clock.now()}") + "\n"
}

test "a kept answer has a reused line's other fields, and reads back after a power cut" {
  sim.set_max_delay(0ms)
  journal = Journal.new(io.open_to_write("journal"))
  kept = answer_in(reused_line, "./sim") else panic("it's an answer")
  journal.note_kept([Frozen.of(kept), Frozen.of(kept)])
  line = reused_line.replace("2027-01-06T10:00:00Z", "{Clock.now()}").replace("reused", "kept")
  Disk.restart(0)
  expect io.read_text("journal") == "{line}\n{line}\n" and answers() == [kept, kept]
}

test "a line that's cut short anywhere is no answer" {
  expect answer_in(reused_line.bytes[..each(0..reused_line.size)], "./sim") is none
}

test "a line with a field that's missing or unreadable is no answer" {
  (good, bad): (Str, Str) = each(
    (`"ran"`, `"run"`),
    (`"stdout"`, `"out"`),
    (`"stderr"`, `"err"`),
    (`"52.5"`, `"fast"`),
    (`"52.5"`, `"52.5000001"`),
    (`"0.7"`, `"1e99"`),
    (`"2027-01-05T`, `"yesterday `),
    (`"old/sim"`, "7"),
    (`"event"`, `"event":"failed","event"`),
  )
  expect answer_in(reused_line.replace(good, bad), "./sim") is none
}
