// Compares two looks at a reader, to find how fast it reads and whether it's gaining.
import ./files { FileId }
import ./generations { Generation, History }
import ./look { Reader }
import ./position { OpenLog, Place }

pub type Elapsed = Duration where it > 0s

// What happened between two looks. `growth` is negative if the backlog shrank.
pub data Pace { bytes_read: Int, growth: Int, elapsed: Elapsed } where bytes_read >= 0

pub table Unmeasured | reason: Str {
  not_seen_twice     | "it wasn't placed at both looks"
  logs_changed       | "a log that it hadn't finished was removed or cut short meanwhile"
  went_back          | "it moved backward"
  past_doubt         | "it left or crossed a file whose place is in doubt"
}

pub type Speed = measured(Pace) | unmeasured(Unmeasured)

pub type Trend = caught_up | stalled | gaining | level | losing

pub fn measure(first: History, before: Reader, second: History, after: Reader) -> Speed {
  claim if result is :measured(pace) {
    before.position is :known(_, old_backlog)
      and after.position is :known(_, backlog)
      and pace.growth == backlog - old_backlog
      and pace.elapsed == after.seen_at - before.seen_at
  }

  // If both logs are still in the folder, the reader has read the bytes between its two offsets.
  claim if result is :measured(pace)
      and before.position is :known(from, _)
      and after.position is :known(to, _)
      and not to.is_removed {
    second.generations.find_where(each => each.file.id == from.file.id) is some(at)
      and pace.bytes_read
        == bytes_before(second.generations, to.later_from)
          - (to.file.size - to.offset)
          - (bytes_before(second.generations, at) + from.offset)
  }

  // Neither look doubted the file that the reader has left, or any with data that it has crossed.
  claim if result is :measured(_)
      and before.position is :known(from, _)
      and after.position is :known(to, _)
      and to.file.id != from.file.id {
    is_undoubted(from.file.id, first, second)
      and (from.is_sure or not from.is_removed)
      and second.generations.find_where(each => each.file.id == from.file.id) is some(left)
      and every at, each in second.generations {
        if left < at < to.earlier and each.file.size > 0 {
          is_undoubted(each.file.id, first, second)
        }
      }
  }

  :known(from, old_backlog) = before.position else return :unmeasured(:not_seen_twice)
  :known(to, backlog) = after.position else return :unmeasured(:not_seen_twice)

  // The logs have grown and may have rotated, so the old offset is placed among today's.
  removed = if to.is_removed and to.file.id == from.file.id { some(to.file) } else { none }
  start = position.place_of(second, OpenLog { id: from.file.id, offset: from.offset, removed })
    else return :unmeasured(:logs_changed)

  // A backlog that shrinks because logs were lost isn't a gain.
  old_later = first.generations[from.later_from..]
  if start.file.size < from.file.size
      or not has_only_grown(old_later, second.generations[start.later_from..]) {
    return :unmeasured(:logs_changed)
  }

  bytes_read =
    position.backlog_from(second.generations, start) - position.backlog_from(second.generations, to)
  if bytes_read < 0 { return :unmeasured(:went_back) }

  // A file in doubt may not be a log at all, and then the way from it or through it wasn't read.
  if to.file.id != from.file.id {
    crossed = second.generations[min(start.later_from, to.earlier)..to.earlier]
    var behind = Set.of(crossed.filter(each => each.file.size > 0).map(each => each.file.id))
    behind.add(from.file.id)
    if doubts_any(first, behind)
        or doubts_any(second, behind)
        or (from.is_removed and not from.is_sure) {
      return :unmeasured(:past_doubt)
    }
  }

  // The clock counts whole microseconds, and the looks are at least a millisecond apart.
  elapsed = Elapsed.of(after.seen_at - before.seen_at) else panic("time passes between looks")
  :measured(Pace { bytes_read, growth: backlog - old_backlog, elapsed })
}

// Unlike a speed, this can often be told even if logs were lost or cut short meanwhile.
pub fn has_gone_back(first: History, before: Reader, second: History, after: Reader) -> Bool {
  (:known(from, _), :known(to, _)) = (before.position, after.position) else return false
  if to.file.id == from.file.id { return to.offset < from.offset }

  if position.place_of(second, OpenLog { id: from.file.id, offset: from.offset }) is some(start) {
    return position.backlog_from(second.generations, start)
      < position.backlog_from(second.generations, to)
  }

  first.generations[..from.earlier].any(each => each.file.id == to.file.id)
    or (to.is_removed and to.file.modified < from.file.modified)
}

spec fn is_undoubted(id: FileId, first: History, second: History) -> Bool {
  (every each in first.generations { each.file.id != id or each.doubt is none })
    and every each in second.generations { each.file.id != id or each.doubt is none }
}

spec fn bytes_before(generations: [Generation], end: Int) -> Int {
  generations[..end.clamp(0, generations.size)].sum(each => each.file.size)
}

fn doubts_any(history: History, ids: Set<FileId>) -> Bool {
  history.generations.any(each => each.doubt is not none and ids.has(each.file.id))
}

fn has_only_grown(was: [Generation], now: [Generation]) -> Bool {
  if now.size < was.size { return false }
  for at, each in was {
    if now[at].file.id != each.file.id or now[at].file.size < each.file.size { return false }
  }

  true
}

pub fn Pace.trend(self, backlog: Int) -> Trend {
  claim (result == :caught_up) == (backlog == 0)
  claim (result == :gaining) == (backlog != 0 and @bytes_read > 0 and @growth < 0)

  if backlog == 0 { return :caught_up }
  if @bytes_read == 0 { return :stalled }
  if @growth < 0 { :gaining } else if @growth == 0 { :level } else { :losing }
}

pub fn Pace.per_second(self, bytes: Int) -> F64 { F64(bytes) / @elapsed.float_seconds() }
