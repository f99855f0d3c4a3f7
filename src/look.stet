// Takes one look at the log folder and its readers.
//
// Neither a folder nor a process's descriptors can be read in one instant, and a file that moves
// meanwhile can be missed. So each is read twice, and only counts if both readings agree.
import io
import tasks
import ./files { LogFile }
import ./folder
import ./generations { History, Trust }
import ./position { OpenLog, Position, Unknown }
import ./proc { Pid, Process, Uptime, Wanted }

pub data Reader { pid: Pid, process: Process?, position: Position, seen_at: Uptime }

// There's one reader for each process number that was named, in that order.
pub data Look { history: History, readers: List<Reader>, ended_at: Uptime }

pub fn Look.reader(self, pid: Pid) -> read Reader? { @readers.first_where(each => each.pid == pid) }

// Its position is unknown, and not just because it's between logs.
pub fn Reader.is_lost(self) -> Bool {
  @position is :unknown(why) and (why != :no_log_open or @process?.has_ended == true)
}

pub type Failure = no_logs | keeps_changing | too_large

type Sighting = seen(Process, List<OpenLog>) | missed(Unknown)

const max_tries = 20
const pause = 25ms

pub fn take_look(log_folder: Path, pattern: Str, trust: Trust?, pids: [Pid]) -> Look {
  claim if succeeds { result.readers.map(each => each.pid) == pids }

  // The generations are those of the last listing.
  claim if succeeds {
    last folder.list returned some(logs) and result.history == generations.order(logs, trust)
  }

  // A reader's position comes from what was seen of the process with its number.
  claim if succeeds {
    last sight_each returned sightings and every at, each in result.readers {
      sightings.get(at) is some(seen)
        and seen.0 == each.pid
        and each == reader(result.history, seen.0, seen.1, seen.2)
    }
  }

  claim if succeeds {
    every each in result.readers { each.position is :unknown(_) or each.process is not none }
  }

  // No backlog is worked out from logs whose sizes can't be added up.
  claim before position.locate(history, open_logs) {
    history.generations.sum(each => each.file.size)
        + open_logs.sum(open => open.removed?.size else 0)
      <= Int.max_value()
  }

  identity = folder.identify(log_folder)
  (logs, sightings) = between_equal_listings(
    () => folder.list(log_folder, pattern),
    listed => sight_each(pids, Wanted(identity, pattern, listed)),
  )
  if logs.is_empty() { fail Failure.no_logs }

  history = generations.order(logs, trust)
  if sightings.any(((_, sighting, _)) => is_too_large(history, sighting)) { fail Failure.too_large }

  Look {
    history,
    readers: sightings.map(((pid, sighting, seen_at)) => reader(history, pid, sighting, seen_at)),
    ended_at: proc.uptime(),
  }
}

// Sizes are added up in an Int, which only sparse files could overflow.
fn is_too_large(history: History, sighting: Sighting) -> Bool {
  :seen(_, open_logs) = sighting else return false
  listed = history.generations.sum(each => i128(each.file.size))
  listed + open_logs.sum(open => i128(open.removed?.size else 0)) > Int.max_value()
}

// Returns the second listing, whose sizes were read after the offsets. Otherwise a reader at the
// end of a growing log would seem to be past it.
fn between_equal_listings<T: Owned, E>(
  list: fn() -> List<LogFile>? fails E,
  work: fn([LogFile]) -> T,
) -> (List<LogFile>, T) {
  for tries in 0..max_tries {
    if tries > 0 and tasks.sleep(pause) is not :woke { break }
    before = list() else continue
    outcome = work(before)
    after = list() else continue
    if after.map(log => (log.name, log.id)) == before.map(log => (log.name, log.id)) {
      return (after, outcome)
    }
  }

  fail Failure.keeps_changing
}

// Returns none if no two scans in a row find the same logs open.
fn scan_until_steady<E>(scan: fn() -> List<OpenLog> fails E) -> List<OpenLog>? {
  var earlier = scan()
  for _ in 0..max_tries {
    later = scan()
    if later.map(open => open.id) == earlier.map(open => open.id) { return later }
    earlier = later
  }

  none
}

fn sight_each(pids: [Pid], wanted: Wanted) -> List<(Pid, Sighting, Uptime)> {
  claim result.size == pids.size
  claim every at, seen in result {
    seen.0 == pids[at]
      and any sight(pid, _) returned sighting { pid == seen.0 and sighting == seen.1 }
  }

  pids.map(pid => (pid, sight(pid, wanted), proc.uptime()))
}

fn sight(pid: Pid, wanted: Wanted) -> Sighting {
  claim before proc.identify(asked) { asked == pid }
  claim before proc.open_logs(asked, _) { asked == pid and proc.identify returned _ }

  // The same process had the number before its descriptors were read, and after.
  claim if result is :seen(process, open_logs) {
    (every proc.identify(_) returned found { found.started == process.started })
      and last proc.open_logs returned open_logs
  }

  claim if result is :seen(_, _) {
    after proc.open_logs(_, _) returned _ { proc.identify returned _ }
  }

  {
    process = proc.identify(pid)
    open_logs = scan_until_steady(() => proc.open_logs(pid, wanted))
    if proc.identify(pid).started != process.started { return :missed(:replaced) }
    if open_logs is some(found) { Sighting.seen(process, found) } else { :missed(:restless) }
  } catch failure {
    match failure {
      io.Error { reason: :missing, .. } => :missed(:not_running)
      io.Error { reason: :denied, .. } => :missed(:denied)
      proc.ReadsElsewhere(_) => :missed(:elsewhere)
      else => :missed(:unreadable)
    }
  }
}

fn reader(history: History, pid: Pid, sighting: Sighting, seen_at: Uptime) -> Reader {
  claim result.pid == pid and result.seen_at == seen_at
  claim if sighting is :seen(process, open_logs) {
    result.process == process and result.position == position.locate(history, open_logs)
  } else {
    result.position is :unknown(_)
  }

  match sighting {
    :seen(process, open_logs) => {
      Reader { pid, process, position: position.locate(history, open_logs), seen_at }
    }
    :missed(why) => Reader { pid, process: none, position: :unknown(why), seen_at }
  }
}
