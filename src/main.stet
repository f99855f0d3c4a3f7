// behind [--name NAME]... FOLDER [PID]...
//
// Says how far each of the processes is behind in reading the rotated log in FOLDER.
import cli
import io
import system
import tasks
import ./findings { Findings }
import ./generations { Trust }
import ./history_file
import ./look { Look }
import ./memory { Subject }
import ./past { Past }
import ./picking { Name }
import ./proc { Census, Pid }
import ./report
import ./retention { Keep, Schedule, Span }

// Only saving the history changes a file. The one program that it starts is readlink.
claim never uses files except [files.read, io.update, proc.run_readlink]

// Measures how far each reader of a rotated log is behind.
data Options {
  folder: cli.File,         // the log folder
  pids: List<Pid>,          // the process number of each reader
  names: List<Name>,        // every running process with this name is a reader too
  interval: Interval = 5s,  // how long to watch the readers, to find their speeds
  keep: Keep?,              // retention keeps this many rotated generations, besides the live one
  max_age: Span?,           // retention removes a generation this long after its last write
  rotate_every: Span = 1h,  // the time from one rotation to the next
  pattern: Text?,           // which names are generations, with * and ?, if not all of them
  trust: Trust?,            // order the generations by names alone, or with --match by times alone
  history: cli.File?,       // where to remember what this run and earlier ones saw
  window: Span?,            // how far back in the history to measure from, if that isn't 30m
}
  where pids.size + names.size > 0, "give a reader's process number, or its --name",
    trust != :times or pattern is not none,
    "--trust times needs --match, or any file in the folder could pass for a log",
    window is none or history is not none, "--window needs --history"

Options is cli.Cli {
  folder as "FOLDER"
  pids as "PID"
  names as "--name NAME"
  interval as "--interval DURATION"
  keep as "--keep COUNT"
  max_age as "--max-age DURATION"
  rotate_every as "--rotate-every DURATION"
  pattern as "--match PATTERN"
  trust as "--trust"
  history as "--history FILE"
  window as "--window DURATION"
}

type Interval = Duration where it >= 1ms, "has to be at least 1ms"

const default_window = 30m

const all_is_well = 0
const retention_warning = 1
const cannot_measure = 2
const something_is_unknown = 3

fn run(options: Options) -> u8 {
  // The findings come from two looks, at the folder and the processes that were named.
  claim before look.take_look(log_folder, pattern, trust, pids) {
    log_folder == options.folder.path()
      and pattern == (options.pattern else "*")
      and trust == options.trust
      and last picking.pick(options.pids, options.names, _) returned picked
      and pids == picked.pids
  }

  // Without --name, those are just the numbers that were given.
  claim before look.take_look(_, _, _, pids) {
    (every pid in options.pids { pids.has(pid) })
      and (options.names.size > 0 or every pid in pids { options.pids.has(pid) })
  }

  // Names are looked up once, before the first look, and that's what they pick from.
  claim proc.census.calls.size <= 1 and picking.pick.calls.size <= 1
  claim before proc.census() { options.names.size > 0 and look.take_look never called }
  claim before picking.pick(_, _, census) {
    options.names.is_empty() or last proc.census returned census
  }

  // Times alone would make a log of any file, so they only order files that the user picked.
  claim before look.take_look(_, pattern, trust, _) {
    trust != :times or (options.pattern is some(chosen) and chosen == pattern)
  }

  claim before findings.of(past, second, _, _, _) {
    look.take_look.calls.size == 2
      and last look.take_look returned second
      and every look.take_look(_, _, _, _) returned seen {
        seen == past.first_look() or seen == second
      }
  }

  // Earlier runs only count with --history, and then the window is 30m unless it's given.
  claim before findings.of(past, _, _, _, _) {
    if options.history is none {
      past.looks.size == 1 and past.window is none
    } else {
      past.window == (options.window else 30m)
    }
  }

  // Nothing is passed unless every process that was given by its number is beyond it.
  claim every findings.of(past, second, _, _, _) returned found {
    every at, is_passed in found.is_passed {
      every pid in options.pids { not is_passed or is_beyond(pid, past, second, at) }
    }
  }

  // So must be every process that has one of the names.
  claim every findings.of(past, second, _, _, _) returned found {
    every proc.census() returned census {
      every at, is_passed in found.is_passed {
        every name in options.names {
          every each in census.running {
            if is_passed and picking.has_name(each, name) { is_beyond(each.pid, past, second, at) }
          }
        }
      }
    }
  }

  // A name that finds nobody, or may have missed somebody, lets nothing pass and rules out exit 0.
  claim if succeeds {
    every name in options.names {
      last proc.census returned census
        and last findings.of returned found
        and (picking.is_found(name, census) or (result != 0 and not found.is_passed.has(true)))
    }
  }

  // Otherwise no reader is reported as unseen.
  claim before findings.of(_, _, _, _, unseen) {
    last picking.pick returned picked and unseen == picked.unseen
  }

  // Nor is a log that a look within the window saw already rotated, and smaller than now.
  claim every findings.of(past, second, _, _, _) returned found {
    every at, is_passed in found.is_passed {
      not is_passed or not findings.was_seen_growing(past, second, at)
    }
  }

  claim before findings.of(_, _, schedule, now, _) {
    schedule.keep == options.keep
      and schedule.max_age == options.max_age
      and schedule.period == options.rotate_every
      and last Clock.now returned now
  }

  // It prints the report of those findings, and exits with 1 for a warning, or else with 3 if
  // anything is unknown or in doubt or the history wasn't saved, or else with 0.
  claim findings.of.calls.size <= 1
  claim if succeeds {
    last findings.of returned found
      and io.printed() == report.text(found).bytes
      and result
        == if found.readers.any(each => findings.is_warned(each)) {
          1
        } else if findings.is_all_known(found) and not (io.update failed _) {
          0
        } else {
          3
        }
  }

  // Given a schedule, it warns of each reader that's set to miss a generation, and exits with 1.
  claim if succeeds and (options.keep is not none or options.max_age is not none) {
    every findings.of(_, second, schedule, now, _) returned found {
      every each in found.readers {
        every at in 0..found.generations.size {
          if findings.will_miss(each, at, second.history, schedule, now) {
            result == 1
              and io.printed() is some(out)
              and out.contains(report.warning_for(each.reader.pid))
          }
        }
      }
    }
  }

  // Nor does it exit with 0 then, if any reader has a compressed generation ahead of it.
  claim if succeeds and result == 0 and (options.keep is not none or options.max_age is not none) {
    every findings.of(_, _, _, _, _) returned found {
      every each in found.readers { not findings.has_compressed_ahead(each, found.generations) }
    }
  }

  // The only file that's saved is the history, and only once it has been accepted.
  claim before io.update(path, _, _, _) {
    options.history is some(file)
      and path == file.path()
      and history_file.load(path, options.folder.path(), _, _) returned _
  }

  claim if succeeds and options.history is not none { io.update called }

  // If it's refused, nothing is measured.
  claim before look.take_look(_, _, _, _) {
    options.history is none or history_file.load returned _
  }

  log_folder = options.folder.path()
  pattern = options.pattern else "*"
  remembered = if options.history is some(file) {
    some(history_file.load(file.path(), log_folder, pattern, options.trust))
  } else {
    none
  }

  subject = copy remembered?.subject
  window = options.window else default_window
  census = if options.names.is_empty() { Census {} } else { proc.census() }
  picked = picking.pick(options.pids, options.names, census)
  first = look.take_look(log_folder, pattern, options.trust, picked.pids)
  past = match take remembered {
    some(earlier) => earlier.into_past(first, window)
    none => Past { looks: [first], window: none }
  }

  if tasks.sleep(options.interval) is not :woke { panic("nothing cancels main or limits its time") }
  second = look.take_look(log_folder, pattern, options.trust, picked.pids)

  schedule = Schedule { period: options.rotate_every, keep: options.keep, max_age: options.max_age }
  found = findings.of(past, second, schedule, Clock.now(), picked.unseen)
  is_unsaved = options.history is some(file)
    and subject is some(measured)
    and not save(file.path(), measured, looks_to_save(past, second, found), window)

  io.write_stdout(report.text(found))
  if found.has_warning() { return retention_warning }
  if found.is_anything_unknown() or is_unsaved { something_is_unknown } else { all_is_well }
}

// The process kept its number from the first look to the second, and was then surely beyond the
// generation, or had no log open and was last seen beyond it.
spec fn is_beyond(pid: Pid, past: Past, second: Look, at: Int) -> Bool {
  first = past.first_look()
  any i, reader in second.readers {
    reader.pid == pid
      and first.readers[i].pid == pid
      and findings.is_same_process(first.readers[i], reader)
      and (findings.is_surely_beyond(second, reader, at)
        or past.last_saw_beyond(second, reader, at))
  }
}

// A reader that may have been replaced is remembered as it's reported, with no position.
fn looks_to_save(take past: Past, second: Look, found: Findings) -> List<Look> {
  [past.first_look(), Look { ..second, readers: found.readers.map(each => each.reader) }]
}

// Returns false if it couldn't, and says why. The report is worth having anyway.
fn save(file: Path, subject: Subject, looks: [Look], window: Span) -> Bool {
  history_file.save(file, subject, looks, window) catch failure {
    why = match failure {
      io.Error(e) => "{e}"
      history_file.Unusable(e) => e.message
    }

    Log.line("behind: couldn't save the history: {system.unquoted_line(why)}")
    return false
  }

  true
}

pub fn main() -> u8 {
  claim after cli.read<Options>(_, _, _, _, _) returned _ { run called }
  claim before run(options) { last cli.read<Options> returned options }
  claim every run(_) returned code { result == code }
  claim if run failed _ { result == 2 }

  options = cli.read<Options>("behind") catch e {
    // The usual message for a missing folder wouldn't say how to give the readers.
    if e.reason is not :too_few { return cli.report(e) }
    return cli.report(cli.invalid("behind", "give the log folder, and a process number or --name"))
  }

  run(options) catch failure {
    match failure {
      io.Error(e) => io.report(cannot_measure, "behind: {e}")
      history_file.Unusable(e) =>
        io.report(cannot_measure, "behind: {system.unquoted_line(e.message)}")
      look.Failure(:no_logs) =>
        io.report(cannot_measure, "behind: found no logs in {options.folder}")
      look.Failure(:keeps_changing) =>
        io.report(cannot_measure, "behind: the names in {options.folder} keep changing")
      look.Failure(:too_large) =>
        io.report(cannot_measure, "behind: the logs add up to 8 EiB or more")
    }
  }
}
