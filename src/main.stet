// sweep STUDY --simulator PROGRAM --out FOLDER [--jobs N] [--reuse FOLDER]...
import cli
import io
import json
import sockets
import system
import tasks
import ./earlier { Earlier }
import ./fingerprint { Fingerprint }
import ./journal { Journal }
import ./regions { regions_for }
import ./reuse
import ./simulator
import ./study { Study }
import ./summary { Findings }
import ./sweep { Sweep, Swept }
import ./tables

// No simulator is started in any other way, so none escapes the journal or the budget.
claim never uses programs except [simulator.launch, simulator.check_exists]
claim never uses simulator.launch except [sweep.Sweep.run_once]
claim never uses sweep.Sweep.run_once except [sweep.Sweep.run]

// Nothing else adds a line to the journal.
claim never uses journal.Journal.write_unsynced except [
  journal.Journal.write_synced,
  journal.Journal.note_kept,
]

claim never uses journal.Journal.write_synced except [
  sweep.Sweep.run_once,
  journal.Journal.note_reuse,
]

claim never uses journal.Journal.note_reuse except [sweep.Sweep.run]
claim never uses journal.Journal.note_kept except [sweep_and_report]

// Once a sweep has begun, it writes only through what it opened then. By the time it ends, the name
// of its folder may belong to another sweep. Only the simulator's file is read again by its name.
claim never uses files except [
  prepare,
  journal.Journal.write_synced,
  journal.Journal.note_kept,
  io.Folder.save,
  simulator.launch,
  fingerprint.Fingerprint.has_changed,
]

// No run is made until the record says which simulator it's of.
claim before sweep.Sweep.run(_) { io.Folder.save_new(_, "simulator.json") returned _ }

// Reports are only saved for a sweep that returned, which it doesn't if it lost a journal line.
claim before save_reports(_, _, _) { sweep.Sweep.run returned _ }

// Earlier answers are kept only after the last run.
claim before journal.Journal.note_kept(_, _) { sweep.Sweep.run returned _ }

// However the sweep ended, its reports are told of a check of the simulator that was made after it.
claim before fingerprint.Fingerprint.has_changed(_, _) { sweep.Sweep.run returned _ }

claim before save_reports(_, _, findings) {
  last fingerprint.Fingerprint.has_changed returned found
    and found == findings.has_simulator_changed
}

// Finds the speeds, grips and reaction times at which a simulated crash fits the evidence.
data Options {
  study: cli.File,
  simulator: cli.Setting,  // the program to run, which is given SPEED GRIP REACTION
  out: cli.File,           // a new or empty folder for the results
  jobs: Jobs = 4,          // how many simulators to run at once
  reuse: List<cli.File>,   // an earlier sweep's results, whose answers needn't be run again
}

Options is cli.Cli {
  study as "STUDY"
  simulator as "--simulator PROGRAM"
  out as "--out FOLDER"
  jobs as "-j --jobs"
  reuse as "--reuse FOLDER"
}

type Jobs = Int where it >= 1

// How long there is after a signal to stop the simulators and save the reports.
const time_to_stop = 2m

// The sweep can't begin, and nothing has been run.
data Refused { why: Text }

// Checks everything that can be checked before the first run, and then claims the folder.
fn prepare(options: Options) -> (Sweep, Fingerprint, io.Folder) {
  // Nothing is created until every earlier folder has been accepted.
  claim before io.Folder.open_or_create(_) { read_earlier returned _ }

  source = io.read(options.study.path())
  given = study.read(source) catch e { fail Refused { why: "{options.study.text()}: {e.why}" } }
  program = options.simulator.setting()
  simulator.check_exists(program) catch e {
    fail Refused { why: "can't run {options.simulator.text()}: {e}" }
  }

  at_start = Fingerprint.of(program)
  found = read_earlier(options, given, at_start)

  // An earlier sweep's record is never replaced. If two start at once, only one can save its study.
  out = io.Folder.open_or_create(options.out.path())
  if not out.list_names().is_empty() { fail Refused { why: "{options.out.text()} isn't empty" } }
  out.save_new("study.json", source)
  out.save_new("simulator.json", "{json.encode(at_start)}\n")
  record = Journal.new(out.open_to_write("journal.jsonl"))
  work = Sweep { study: given, program, journal: record, jobs: options.jobs, earlier: found }
  (work, at_start, out)
}

// Returns none without --reuse.
fn read_earlier(options: Options, given: Study, today: Fingerprint) -> Earlier? {
  claim if succeeds and not options.reuse.is_empty() {
    reuse.read(today: today) returned _ and result is not none
  }

  if options.reuse.is_empty() { return none }
  reuse.read(options.reuse, options.out, given, today)
}

fn sweep_and_report(work: Sweep, at_start: Fingerprint, out: io.Folder) -> u8 {
  // No report is saved until the journal has what a later sweep needs to repeat the warning, and
  // the summary warns of those same answers.
  claim before save_reports(_, _, findings) {
    if work.earlier is some(found) {
      findings.reuse is some(summed)
        and summed.fits_ruled_out == found.fits_ruled_out(work.study, findings.regions)
        and Journal.note_kept(answers: summed.fits_ruled_out) returned _
    }
  }

  claim never uses io.Folder.save except [save_reports]

  var swept = work.run()

  // A signal cancels this task, and the runs that were made by then still have to be reported.
  tasks.uncanceled(forever, () => {
    findings = findings_of(work, edit swept, at_start.has_changed(work.program))
    if findings.reuse is some(summed) { work.journal.note_kept(summed.fits_ruled_out) }
    io.write_stdout(save_reports(out, work.study, findings))
    if findings.ending is :finished and not findings.has_simulator_changed { 0 } else { 1 }
  })
}

fn findings_of(work: Sweep, edit swept: Swept, has_simulator_changed: Bool) -> Findings {
  claim result.samples == (old swept).plan.samples()
  claim result.regions == regions_for((old swept).plan.grid, result.samples)

  regions = swept.plan.regions()
  summed = work.earlier.map(found => found.sum_up(work.study, swept.reused, regions))
  samples = swept.plan.samples()
  Findings { ending: swept.ending, samples, regions, reuse: summed, has_simulator_changed }
}

// Returns the summary. That's saved last, so a folder that has one has all the other reports.
fn save_reports(out: io.Folder, given: Study, findings: Findings) -> Text {
  resolved = findings.regions.filter(region => region.verdict.is_resolved)
  unresolved = findings.regions.filter(region => not region.verdict.is_resolved)
  out.save("runs.csv", tables.runs(given, findings.samples))
  out.save("matches.csv", tables.matches(given, findings.samples))
  out.save("resolved.csv", tables.regions(given, resolved))
  out.save("unresolved.csv", tables.regions(given, unresolved))
  text = summary.describe(given, findings)
  out.save("summary.txt", text)
  text
}

fn report_error(exit_code: u8, message: Str) -> u8 {
  io.report(exit_code, "sweep: {system.unquoted_line(message)}")
}

fn main() -> u8 {
  options = cli.read<Options>("sweep") catch e { return cli.report(e) }
  (work, at_start, out) = prepare(options) catch e {
    return match e {
      Refused(refused) => report_error(2, refused.why)
      reuse.Unusable(unusable) => report_error(2, unusable.why)
      io.Error(error) => report_error(2, "{error}")
    }
  }

  (exit_code, received) = sockets.until_signal([:int, :term, :hup], time_to_stop, () => {
    sweep_and_report(work, at_start, out) catch e { report_error(1, "{e}") }
  })

  if received is some(signal) { Signals.exit_with_signal(signal) }
  exit_code
}
