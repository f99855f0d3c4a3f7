// Draws the conclusions that the report prints, from two looks.
import ./files { FileId }
import ./generations { Generation, History }
import ./look { Look, Reader }
import ./names
import ./pace { Speed }
import ./passed
import ./past { LastSeen, Past }
import ./picking { Unseen }
import ./position { Unknown, is_clear_of }
import ./retention { Risk, Schedule }

pub data Progress {
  reader: Reader,
  last_seen: LastSeen?,  // only for a reader that has no log open
  speed: Speed,
  risks: List<Risk>?,          // none if there's no schedule, position or speed to forecast from
  is_behind_compressed: Bool,  // it may have more to read than its backlog says
}

pub data Findings {
  generations: List<Generation>,
  is_passed: List<Bool>,
  is_still_written: List<Bool>,  // it would be passed, but grew after its rotation
  readers: List<Progress>,
  unseen: List<Unseen>,
  has_schedule: Bool,
  has_history: Bool,
}

pub fn of(past: Past, second: Look, schedule: Schedule, now: Moment, unseen: [Unseen]) -> Findings {
  require past.first_look().readers.size == second.readers.size

  claim result.generations == second.history.generations
  claim result.readers.size == second.readers.size
  claim result.unseen == unseen

  // Each reader is reported just as the second look saw it, unless it may be another process.
  claim every at, reader in second.readers {
    shown = result.readers[at].reader
    shown.pid == reader.pid
      and (shown == reader
        or (shown.position is :unknown(_)
          and not is_same_process(past.first_look().readers[at], reader)))
  }

  // Every reader that was looked at has a say in what's passed.
  claim every at, is_passed in result.is_passed {
    if is_passed {
      every reader in second.readers {
        is_surely_beyond(second, reader, at) or past.last_saw_beyond(second, reader, at)
      }
    }
  }

  // One that couldn't be looked at isn't beyond anything.
  claim unseen.is_empty() or not result.is_passed.has(true)

  // The newest generation is never passed, and nor is one whose place is in doubt.
  claim every at, is_passed in result.is_passed {
    if is_passed {
      at < result.generations.size - 1 and result.generations[at].doubt is none
    }
  }

  // Nor is one that was seen growing after its rotation.
  claim every at, is_passed in result.is_passed {
    if is_passed { not was_seen_growing(past, second, at) }
  }

  // Any other is, once every reader that's reported is surely beyond it.
  claim result.is_passed.size == result.generations.size
  claim every at in 0..result.generations.size {
    if is_left_by_all(result, past, second, at) and not was_seen_growing(past, second, at) {
      result.is_passed[at]
    }
  }

  // A generation is said to be still being written just when that's all that keeps it from passing.
  claim result.is_still_written.size == result.generations.size
  claim every at, is_still_written in result.is_still_written {
    is_still_written
      == (is_left_by_all(result, past, second, at) and was_seen_growing(past, second, at))
  }

  // Nothing is passed if a process that's there now isn't known to be the one that was there first.
  claim every at, reader in second.readers {
    if reader.process is not none and not is_same_process(past.first_look().readers[at], reader) {
      result.readers[at].reader.position is :unknown(_) and not result.is_passed.has(true)
    }
  }

  // With a schedule, every reader whose position and speed are known gets a forecast.
  claim result.has_schedule == (schedule.keep is not none or schedule.max_age is not none)
  claim every at, each in result.readers {
    first = past.first_look()
    each.speed
      == (past.speed_since_earlier_run(second, each.reader)
        else pace.measure(first.history, first.readers[at], second.history, each.reader))
  }

  claim every each in result.readers {
    (each.risks is not none)
      == (result.has_schedule
        and each.reader.position is :known(_, _)
        and each.speed is :measured(_))
  }

  // It has every generation that the schedule removes before the reader gets there.
  claim every each in result.readers {
    every at in 0..result.generations.size {
      if result.has_schedule and will_miss(each, at, second.history, schedule, now) {
        each.risks is some(risks) and risks.any(risk => risk.at == at)
      }
    }
  }

  // It's noted whenever a compressed generation may hide one.
  claim every each in result.readers {
    each.is_behind_compressed == has_compressed_ahead(each, result.generations)
  }

  first = past.first_look()
  generations = second.history.generations
  time_left = schedule.time_left(second.history, now)
  readers = List.filled_by(second.readers.size, at => {
    reader = unless_replaced(first.readers[at], second.readers[at])
    speed = past.speed_since_earlier_run(second, reader)
      else pace.measure(first.history, first.readers[at], second.history, reader)
    Progress {
      reader,
      last_seen: past.last_seen(second, reader),
      speed,
      risks: forecast(generations, time_left, reader, speed),
      is_behind_compressed: is_behind_compressed(generations, reader),
    }
  })

  positions = readers.filter(each => each.last_seen is none).map(each => each.reader.position)
  recalled = readers.filter_map(each => copy each.last_seen?.is_beyond)

  // Each reader has its say in just one of the two lists.
  prove readers.is_empty() or positions.size + recalled.size > 0
  prove every at in 0..generations.size {
    every each in readers {
      if is_surely_beyond(second, each.reader, at)
          or past.last_saw_beyond(second, each.reader, at) {
        if each.last_seen is some(seen) {
          seen.is_beyond[at]
        } else {
          is_surely_beyond(second, each.reader, at)
        }
      }
    }
  }

  is_left = if unseen.is_empty() {
    passed.find(generations, positions, recalled)
  } else {
    List.filled(generations.size, false)
  }

  has_grown = seen_growing(past, second)
  Findings {
    generations,
    is_passed: List.filled_by(generations.size, at => is_left[at] and not has_grown[at]),
    is_still_written: List.filled_by(generations.size, at => is_left[at] and has_grown[at]),
    readers,
    unseen,
    has_schedule: time_left is not none,
    has_history: past.window is not none,
  }
}

// Says of each generation at the second look whether its writer has gone on adding to it.
fn seen_growing(past: Past, second: Look) -> List<Bool> {
  claim result.size == second.history.generations.size
  claim every at, has_grown in result { has_grown == was_seen_growing(past, second, at) }

  var found = List.filled(second.history.generations.size, false)
  for when, earlier in past.looks {
    if not past.is_recent(when, second) { continue }
    has_grown = grown_after_rotation(earlier.history, second.history)
    found = List.filled_by(found.size, at => found[at] or has_grown[at])
  }

  found
}

fn grown_after_rotation(first: History, second: History) -> List<Bool> {
  claim result.size == second.generations.size
  claim every at, has_grown in result { has_grown == grew_after_rotation(first, second, at) }

  // The newest is normally the live log. But the next one may not have been started yet, and where
  // times give the order, a late write can put a rotated log after it.
  older = first.generations[..max(first.generations.size - 1, 0)]
  is_replaced =
    first.generations.last()?.rank is not none and second.generations.any(each => each.is_live)
  is_overtaken = second.generations.last() is some(newest)
    and newest.doubt is none
    and older.any(each => each.file.id == newest.file.id and each.file.name == newest.file.name)

  rotated = if is_replaced or is_overtaken { first.generations[..] } else { older }
  sizes = smallest_sizes(rotated)
  second.generations.map(each => sizes.get(each.file.id) is some(size) and size < each.file.size)
}

// A look that was read from a file isn't known to list each log just once.
fn smallest_sizes(generations: [Generation]) -> Map<FileId, Int> {
  claim every each in generations {
    result.get(each.file.id) is some(size) and size <= each.file.size
  }

  claim every id, size in result {
    generations.any(each => each.file.id == id and each.file.size == size)
  }

  var sizes = Map<FileId, Int>()
  for each in generations {
    sizes[each.file.id] = min(each.file.size, sizes.get(each.file.id) else each.file.size)
  }

  sizes
}

spec fn is_left_by_all(found: Findings, past: Past, second: Look, at: Int) -> Bool {
  0 <= at < found.generations.size - 1
    and found.generations[at].doubt is none
    and not found.readers.is_empty()
    and found.unseen.is_empty()
    and every each in found.readers {
      is_surely_beyond(second, each.reader, at) or past.last_saw_beyond(second, each.reader, at)
    }
}

pub spec fn is_surely_beyond(second: Look, reader: Reader, at: Int) -> Bool {
  generation = second.history.generations.get(at) else return false
  reader.position is :known(place, _) and is_clear_of(place, at, generation)
}

pub spec fn is_same_process(before: Reader, after: Reader) -> Bool {
  before.process is some(was) and after.process is some(now) and was.started == now.started
}

// A look within the window saw the generation already rotated, and smaller than now.
pub spec fn was_seen_growing(past: Past, second: Look, at: Int) -> Bool {
  any when, earlier in past.looks {
    past.is_within_window(when, second) and grew_after_rotation(earlier.history, second.history, at)
  }
}

// The generation is larger than it was at the first look, and had been rotated by then. That's so
// if it wasn't the newest, if it had a rotated name and a new live log has been started since, or
// if the log that's now surely the newest was there already.
pub spec fn grew_after_rotation(first: History, second: History, at: Int) -> Bool {
  now = second.generations.get(at) else return false
  any was_at, was in first.generations {
    was.file.id == now.file.id
      and was.file.size < now.file.size
      and (was_at < first.generations.size - 1
        or (was.rank is not none and second.generations.any(each => each.is_live))
        or has_newest_changed_places(first, second))
  }
}

spec fn has_newest_changed_places(first: History, second: History) -> Bool {
  second.generations.last() is some(newest)
    and newest.doubt is none
    and any at, was in first.generations {
      at < first.generations.size - 1
        and was.file.id == newest.file.id
        and was.file.name == newest.file.name
    }
}

// The generation is ahead of the reader and isn't empty, and at the reader's speed it's gone first.
pub spec fn will_miss(
  progress: Progress,
  at: Int,
  history: History,
  schedule: Schedule,
  now: Moment,
) -> Bool {
  :known(place, backlog) = progress.reader.position else return false
  :measured(pace) = progress.speed else return false
  place.later_from <= at < history.generations.size
    and history.generations[at].file.size > 0
    and not retention.arrives_within(
      pace,
      backlog - retention.bytes_in(history.generations[at..]),
      retention.micros_allowed(schedule, history, now, at),
    )
}

pub spec fn has_compressed_ahead(progress: Progress, generations: [Generation]) -> Bool {
  :known(place, _) = progress.reader.position else return false
  place.holds_compressed or any at, each in generations {
    at >= place.later_from and names.is_compressed(each.file.name)
  }
}

pub spec fn is_warned(progress: Progress) -> Bool {
  progress.risks is some(risks) and risks.size > 0
}

spec fn is_measured(progress: Progress) -> Bool {
  progress.reader.position is :known(place, _) and place.is_sure and progress.speed is :measured(_)
}

// Nobody knows where a log that's still being written will end, or how long a compressed one takes
// to read.
pub spec fn is_all_known(found: Findings) -> Bool {
  found.readers.all(each => is_measured(each))
    and found.unseen.is_empty()
    and not found.is_still_written.has(true)
    and not (found.has_schedule and found.readers.any(each => each.is_behind_compressed))
}

fn forecast(
  generations: [Generation],
  time_left: List<Duration>?,
  reader: Reader,
  speed: Speed,
) -> List<Risk>? {
  :known(place, backlog) = reader.position else return none
  :measured(pace) = speed else return none
  retention.risks(generations, try time_left, place.later_from, backlog, pace)
}

fn is_behind_compressed(generations: [Generation], reader: Reader) -> Bool {
  :known(place, _) = reader.position else return false
  place.holds_compressed
    or generations[place.later_from..].any(each => names.is_compressed(each.file.name))
}

// A process that took a reader's number between the looks says nothing about that reader.
fn unless_replaced(before: Reader, after: Reader) -> Reader {
  now = after.process else return after
  why: Unknown = match before.process {
    some(was) if was.started == now.started => return after
    some(_) => :replaced
    none => if before.position == :unknown(:not_running) { :replaced } else { :unidentified }
  }

  Reader { ..after, position: :unknown(why) }
}

pub fn Findings.is_anything_unknown(self) -> Bool {
  claim result == not is_all_known(self)

  not @unseen.is_empty() or @is_still_written.has(true) or @readers.any(each => {
    :known(place, _) = each.reader.position else return true
    not place.is_sure
      or each.speed is :unmeasured(_)
      or (@has_schedule and each.is_behind_compressed)
  })
}

pub fn Findings.has_warning(self) -> Bool {
  claim result == @readers.any(each => is_warned(each))

  @readers.any(each => each.risks is some(risks) and not risks.is_empty())
}
