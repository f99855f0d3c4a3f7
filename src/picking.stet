// Decides which processes are the readers, from the numbers and names on the command line.
import system
import ./proc { Census, Pid, Running }

pub type Name = Text
  where not it.is_empty(), "can't be empty",
    not it.has('/'), "takes a process's name, which has no /"

pub table Why | reason: Str {
  not_running | "no running process has this name"
  unreadable  | "a process whose name couldn't be read may have this one"
}

// A reader that was named, but has no process to look at. It could be anywhere.
pub data Unseen { name: Text, why: Why }

pub data Picked { pids: List<Pid>, unseen: List<Unseen> }

// Linux keeps no more of a process's name.
const kept_bytes = 15

pub fn pick(numbers: [Pid], names: [Name], census: Census) -> Picked {
  var pids = copy numbers, unseen = List<Unseen>()
  for name in names {
    named = pids_named(name, census.running)
    pids.extend(named)
    if not census.is_complete {
      unseen.push_unique(Unseen { name, why: :unreadable })
    } else if named.is_empty() {
      unseen.push_unique(Unseen { name, why: :not_running })
    }
  }

  Picked { pids: Set.of(pids).keys(), unseen }
}

fn pids_named(name: Str, running: [Running]) -> List<Pid> {
  typed = system.raw_name_bytes(name)
  wanted = typed.first_items(kept_bytes)
  running.filter(each => each.name.first_items(kept_bytes) == wanted).map(each => each.pid).sorted()
}
