// Proves that renaming logs changes nobody's backlog. Nothing here is built into the program.
import ./files { LogFile }
import ./generations { Generation, History, Trust, order, times_agree }
import ./position { OpenLog, has_left, locate }

// A rotation adds one to each log's number, numbers the live log, and starts a new one. The logs
// may have any times at all.
pub proof fn renumbering_changes_no_backlog(
  before: [LogFile],
  after: [LogFile],
  trust: Trust?,
  open_logs: [OpenLog],
) {
  spec was = order(before, trust)
  spec now = order(after, trust)

  require trust != :times
  require are_same_logs(was.generations, now.generations) and are_in(was, open_logs)
  require is_renumbered(was.generations, now.generations)

  claim if locate(was, open_logs) returns :known(_, old_backlog)
      and locate(now, open_logs) returns :known(_, backlog) {
    backlog == old_backlog
  }

  // That no two logs change places is all that the rest of the proof needs.
  prove keeps_order(was.generations, now.generations)
  same_order_same_backlog(was, now, open_logs)
}

// If times are trusted, logs that were last written at different times can be given any names at
// all. Otherwise they can be given any that agree with those times.
pub proof fn renaming_changes_no_backlog(
  before: [LogFile],
  after: [LogFile],
  trust: Trust?,
  open_logs: [OpenLog],
) {
  spec was = order(before, trust)
  spec now = order(after, trust)

  require trust == :times or (times_agree(was.generations) and times_agree(now.generations))
  require are_same_logs(was.generations, now.generations) and are_in(was, open_logs)
  require was.generations.all_distinct(each => each.file.modified)
  require is_live_newest(was.generations) and is_live_newest(now.generations)

  claim if locate(was, open_logs) returns :known(_, old_backlog)
      and locate(now, open_logs) returns :known(_, backlog) {
    backlog == old_backlog
  }

  // That no two logs change places is all that the rest of the proof needs.
  prove keeps_order(was.generations, now.generations)
  same_order_same_backlog(was, now, open_logs)
}

// No log is lost or written to, and the only new one is an empty live log.
spec fn are_same_logs(was: [Generation], now: [Generation]) -> Bool {
  (every a in was {
    now.any(b => b.file == LogFile { ..a.file, name: b.file.name })
  })
    and every b in now {
      has_file(was, b)
        or (b.is_live
          and b.file.size == 0
          and now.all(other => not other.is_live or not has_file(was, other)))
    }
}

spec fn has_file(generations: [Generation], wanted: Generation) -> Bool {
  generations.any(each => each.file.id == wanted.file.id)
}

spec fn are_in(history: History, open_logs: [OpenLog]) -> Bool {
  every open in open_logs {
    open.removed is none and history.generations.any(each => each.file.id == open.id)
  }
}

spec fn is_live_newest(generations: [Generation]) -> Bool {
  every live in generations {
    if live.is_live {
      generations.all(each => each.file.modified <= live.file.modified)
    }
  }
}

// Each log is numbered or live, and no two have the same number. Then each number goes up by one.
spec fn is_renumbered(was: [Generation], now: [Generation]) -> Bool {
  was.all_distinct(each => number_of(each)) and every a in was {
    every b in now {
      if a.file.id == b.file.id {
        not b.is_live and number_of(a) is some(number) and number_of(b) == number + 1
      }
    }
  }
}

// The live log counts as number 0.
spec fn number_of(generation: Generation) -> Int? {
  if generation.is_live { return 0 }
  if generation.rank is some([rank]) and rank < 0 { -rank } else { none }
}

spec fn keeps_order(was: [Generation], now: [Generation]) -> Bool {
  every i, a in was {
    every p, b in now {
      if a.file.id == b.file.id {
        every j in 0..i {
          every q in 0..now.size {
            if was[j].file.id == now[q].file.id { q < p }
          }
        }
      }
    }
  }
}

proof fn same_order_same_backlog(was: History, now: History, open_logs: [OpenLog]) {
  spec a = was.generations
  spec b = now.generations

  require a.all_distinct(each => each.file.id) and b.all_distinct(each => each.file.id)
  require are_same_logs(a, b) and keeps_order(a, b) and are_in(was, open_logs)
  require every p in 0..b.size {
    every q in 0..p { not b[q].is_live or b[p].is_live }
  }

  claim if locate(was, open_logs) returns :known(_, old_backlog)
      and locate(now, open_logs) returns :known(_, backlog) {
    backlog == old_backlog
  }

  same_places(a, b, a.size)
  same_backlog(was, now, open_logs)
}

// If no two logs change places, each has the index that it had.
proof fn same_places(was: [Generation], now: [Generation], count: Int) {
  require 0 <= count <= was.size
  require was.all_distinct(each => each.file.id) and now.all_distinct(each => each.file.id)
  require are_same_logs(was, now) and keeps_order(was, now)
  require every p in 0..now.size {
    every q in 0..p { not now[q].is_live or now[p].is_live }
  }

  claim count <= now.size and every at in 0..count { was[at].file.id == now[at].file.id }

  if count > 0 { same_places(was, now, count - 1) }
}

// Then the reader is at the same index and offset, with the same sizes ahead of it.
proof fn same_backlog(was: History, now: History, open_logs: [OpenLog]) {
  spec a = was.generations
  spec b = now.generations

  require a.all_distinct(each => each.file.id) and b.all_distinct(each => each.file.id)
  require a.size <= b.size and are_in(was, open_logs)
  require every at in 0..a.size {
    a[at].file.id == b[at].file.id and a[at].file.size == b[at].file.size
  }

  require every at in a.size..b.size { b[at].file.size == 0 }

  claim if locate(was, open_logs) returns :known(_, old_backlog)
      and locate(now, open_logs) returns :known(_, backlog) {
    backlog == old_backlog
  }

  if locate(was, open_logs) returns :known(from, _)
      and locate(now, open_logs) returns :known(to, _) {
    prove every at in 0..a.size {
      every offset: Int {
        has_left(a, open_logs, at, offset) == has_left(b, open_logs, at, offset)
      }
    }

    prove from.earlier == to.earlier and from.offset == to.offset
    spec at = from.earlier
    prove a[at..].map(each => each.file.size) == b[at..a.size].map(each => each.file.size)
    prove a[at..].sum(each => each.file.size) == b[at..a.size].sum(each => each.file.size)
    prove b[a.size..].sum(each => each.file.size) == 0
    prove a[from.earlier..].sum(each => each.file.size)
      == b[from.earlier..].sum(each => each.file.size)
  }
}
