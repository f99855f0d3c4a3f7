// Decides which processes are the readers, from the numbers and names on the command line.
import system
import ./proc { Census, Pid, Running }

pub type Name = Text
  where not it.is_empty(), "can't be empty",
    not it.has('/'), "takes a process's name, which has no /"

pub table Why | reason: Str {
  not_running | "no running process has this name"
  unreadable  | "a process whose name couldn't be read may have this one"
}

// A reader that was named, but has no process to look at. It could be anywhere.
pub data Unseen { name: Text, why: Why }

pub data Picked { pids: List<Pid>, unseen: List<Unseen> }

// Linux keeps no more of a process's name.
const kept_bytes = 15

pub fn pick(numbers: [Pid], names: [Name], census: Census) -> Picked {
  // The readers are the numbers and the processes that have one of the names, each of them once.
  claim every pid in numbers { result.pids.has(pid) }
  claim every name in names {
    every each in census.running { not has_name(each, name) or result.pids.has(each.pid) }
  }

  claim every pid in result.pids {
    numbers.has(pid) or any name in names {
      any each in census.running { each.pid == pid and has_name(each, name) }
    }
  }

  claim result.pids.all_distinct(pid => pid)

  // No name is dropped in silence, and none is said to be unseen without a reason.
  claim result.unseen.is_empty() == every name in names { is_found(name, census) }

  var pids = copy numbers, unseen = List<Unseen>()
  for name in names {
    named = pids_named(name, census.running)
    pids.extend(named)
    if not census.is_complete {
      unseen.push_unique(Unseen { name, why: :unreadable })
    } else if named.is_empty() {
      unseen.push_unique(Unseen { name, why: :not_running })
    }
  }

  Picked { pids: Set.of(pids).keys(), unseen }
}

fn pids_named(name: Str, running: [Running]) -> List<Pid> {
  claim every each in running { not has_name(each, name) or result.has(each.pid) }
  claim every pid in result {
    any each in running { each.pid == pid and has_name(each, name) }
  }

  claim result.is_sorted()

  typed = system.raw_name_bytes(name)
  wanted = typed.first_items(kept_bytes)
  running.filter(each => each.name.first_items(kept_bytes) == wanted).map(each => each.pid).sorted()
}

pub spec fn has_name(process: Running, name: Str) -> Bool {
  process.name.first_items(15) == system.raw_name_bytes(name).first_items(15)
}

// Some process has the name, and no other that has it can have been missed.
pub spec fn is_found(name: Str, census: Census) -> Bool {
  census.is_complete and any each in census.running { has_name(each, name) }
}
