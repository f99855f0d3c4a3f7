// Takes one look at the log folder and its readers.
import io
import ./folder
import ./generations { History, Trust }
import ./position { OpenLog, Position, Unknown }
import ./proc { Pid, Process, Wanted }

pub data Reader { pid: Pid, process: Process?, position: Position }

// There's one reader for each process number that was named, in that order.
pub data Look { history: History, readers: List<Reader> }

pub data NoLogs {}

type Sighting = seen(Process, List<OpenLog>) | missed(Unknown)

pub fn take_look(log_folder: Path, pattern: Str, trust: Trust?, pids: [Pid]) -> Look {
  (folder_id, folder_path) = folder.identify(log_folder)
  ids = folder.list(log_folder, pattern).map(log => log.id)
  devices = Set.of((ids + [folder_id]).map(id => id.device))
  wanted = Wanted { logs: Set.of(ids), devices, folder: folder_id, folder_path, pattern }
  sightings = pids.map(pid => (pid, sight(pid, wanted)))

  // Sizes are read after offsets. Otherwise a reader at the end of a growing log would be past it.
  logs = folder.list(log_folder, pattern)
  if logs.is_empty() { fail NoLogs {} }

  history = generations.order(logs, trust)
  Look { history, readers: sightings.map(((pid, sighting)) => reader(history, pid, sighting)) }
}

fn sight(pid: Pid, wanted: Wanted) -> Sighting {
  Sighting.seen(proc.identify(pid), proc.open_logs(pid, wanted)) catch failure {
    match failure {
      io.Error { reason: :missing, .. } => :missed(:not_running)
      io.Error { reason: :denied, .. } => :missed(:denied)
      else => :missed(:unreadable)
    }
  }
}

fn reader(history: History, pid: Pid, sighting: Sighting) -> Reader {
  match sighting {
    :seen(process, open_logs) => Reader {
      pid,
      process,
      position: position.locate(history, open_logs),
    }
    :missed(why) => Reader { pid, process: none, position: :unknown(why) }
  }
}
