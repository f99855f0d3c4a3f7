// Works out where a reader is among the generations, and how much it has left to read.
import ./files { ByteCount, FileId, LogFile }
import ./generations { Gap, Generation, History }
import ./names

// A descriptor that a reader has open for reading. If the log has been removed from the folder,
// `removed` describes it, under its last name.
pub data OpenLog { id: FileId, offset: ByteCount, removed: LogFile? = none }

// Where one open log stands. The first `earlier` generations come before it, and those from
// `later_from` on come after it.
pub data Place {
  file: LogFile,
  offset: ByteCount,
  earlier: Size,
  later_from: Size,
  is_sure: Bool,
  is_removed: Bool = false,
  holds_compressed: Bool = false,  // the backlog counts a later log that's removed and compressed
  holds_uncopied: Bool = false,    // it has yet to finish a removed log with no recognized copy
}

pub table Unknown | reason: Str {
  no_log_open     | "it has no log open"
  cut_short       | "its offset is past the end of a log that was cut short"
  elsewhere       | "it has a rotated log open that isn't among these generations"
  not_running     | "there's no such process"
  denied          | "only its own user or root may look at it"
  replaced        | "another process has taken its number"
  unidentified    | "the first look failed, so another process may have taken its number"
  restless        | "it kept opening and closing logs"
  unreadable      | "its descriptors couldn't be read"
}

pub type Position = known(place: Place, backlog: Int) | unknown(Unknown)

pub fn locate(history: History, open_logs: [OpenLog]) -> Position {
  // A reader with no log open is never taken to be anywhere.
  claim if open_logs.is_empty() { result == :unknown(:no_log_open) }

  // One that has a log open is placed, unless an offset is past the end of its file.
  claim if open_logs.any(open => place_of(history, open) is not none) {
    result is :known(_, _)
      or open_logs.any(open => place_of(history, open) is some(own) and own.offset > own.file.size)
  }

  // Of several logs in the folder, the reader is at the earliest that it hasn't left.
  claim if result is :known(place, _)
      and open_logs.all(open => open.removed is none)
      and history.generations.all_distinct(each => each.file.id) {
    is_earliest(history.generations, open_logs, place.earlier, place.offset)
  }

  // For logs that are in the folder, the whole answer follows from one of the descriptors.
  claim if result is :known(place, backlog) and open_logs.all(open => open.removed is none) {
    open_logs.any(open => open.id == place.file.id and open.offset == place.offset)
      and place.earlier < history.generations.size
      and place.file == history.generations[place.earlier].file
      and backlog == history.generations[place.earlier..].sum(each => each.file.size) - place.offset
  }

  // Removed logs count too, for a reader that has them open.
  claim if result is :known(place, backlog) {
    open_logs.any(open => place_of(history, open) is some(own) and is_same_spot(own, place))
      and backlog == bytes_left(history.generations, place, places_of(history, open_logs))
  }

  // It's noted if one of those is compressed, since the generations don't show that.
  claim if result is :known(place, _) {
    place.holds_compressed == has_later_compressed(place, places_of(history, open_logs))
  }

  // So it is if a removed log that the reader hasn't finished has no recognized copy.
  claim if result is :known(place, _) {
    place.holds_uncopied == has_unfinished_uncopied(places_of(history, open_logs))
  }

  // No descriptor is overlooked.
  claim if result is :known(place, _) {
    every open in open_logs {
      if place_of(history, open) is some(other) and other.offset != other.file.size {
        place.earlier <= other.earlier
      }
    }
  }

  // A position is in doubt if the reader has yet to finish any log whose place is.
  claim if result is :known(place, _) and place.is_sure {
    every open in open_logs {
      if place_of(history, open) is some(other) { other.is_sure or other.offset == other.file.size }
    }
  }

  // It's only in doubt if the reader has such a log open.
  claim if result is :known(place, _) and not place.is_sure {
    open_logs.any(open => place_of(history, open) is some(other) and not other.is_sure)
  }

  // A reader that's at a file in doubt is in doubt itself, even at the end of it.
  claim if result is :known(place, _) and place.is_sure and not place.is_removed {
    place.earlier < history.generations.size and history.generations[place.earlier].doubt is none
  }

  places = places_of(history, open_logs)
  prove if open_logs.all(open => open.removed is none)
      and history.generations.all_distinct(each => each.file.id) {
    places.all(each => is_in_folder(history.generations, each))
      and (every each in places {
        progress(each, places).0
          == has_left(history.generations, open_logs, each.earlier, each.offset)
      })
      and every open in open_logs {
        every at, each in history.generations {
          if each.file.id == open.id {
            places.any(own => own.earlier == at and own.offset == open.offset)
          }
        }
      }
  }

  position_among(history.generations, places)
}

fn places_of(history: History, open_logs: [OpenLog]) -> List<Place> {
  claim every place in result { open_logs.any(open => place_of(history, open) == place) }
  claim every open in open_logs {
    if place_of(history, open) is some(place) { result.has(place) }
  }

  open_logs.filter_map(open => place_of(history, open))
}

pub spec fn is_earliest(
  generations: [Generation],
  open_logs: [OpenLog],
  at: Int,
  offset: Int,
) -> Bool {
  every open in open_logs {
    every other, each in generations {
      if each.file.id == open.id {
        (has_left(generations, open_logs, at, offset), at, offset)
          <= (has_left(generations, open_logs, other, open.offset), other, open.offset)
      }
    }
  }
}

// The reader has read the generation to its end, and has the very next one open.
pub spec fn has_left(
  generations: [Generation],
  open_logs: [OpenLog],
  at: Int,
  offset: Int,
) -> Bool {
  0 <= at < generations.size - 1
    and offset == generations[at].file.size
    and open_logs.any(open => open.id == generations[at + 1].file.id)
}

// The same order as in `is_earliest`, for the descriptors' places.
spec fn progress(place: Place, open: [Place]) -> (Bool, Int, Int) {
  is_left = place.offset == place.file.size and open.any(next => next.earlier == place.earlier + 1)
  (is_left, place.earlier, place.offset)
}

spec fn is_in_folder(generations: [Generation], place: Place) -> Bool {
  place.later_from == place.earlier + 1 and generations.get(place.earlier)?.file == place.file
}

spec fn is_same_spot(a: Place, b: Place) -> Bool {
  b == Place {
    ..a,
    is_sure: b.is_sure,
    holds_compressed: b.holds_compressed,
    holds_uncopied: b.holds_uncopied,
  }
}

spec fn has_unfinished_uncopied(open: [Place]) -> Bool {
  any other in open {
    other.earlier == other.later_from and other.offset != other.file.size
  }
}

spec fn has_later_compressed(current: Place, open: [Place]) -> Bool {
  any other in open {
    is_later_removed(other, current) and names.is_compressed(other.file.name)
  }
}

// The rest of the current file, every later generation, and once each, the later removed logs.
spec fn bytes_left(generations: [Generation], current: Place, open: [Place]) -> Int {
  current.file.size
    - current.offset
    + generations[current.later_from..].sum(each => each.file.size)
    + later_removed_bytes(current, open)
}

spec fn later_removed_bytes(current: Place, open: [Place]) -> Int {
  last = open.last() else return 0
  others = open[..open.size - 1]
  is_repeat =
    others.any(other => other.file.id == last.file.id and is_later_removed(other, current))
  later_removed_bytes(current, others)
    + if is_later_removed(last, current) and not is_repeat { last.file.size } else { 0 }
}

// Another log, which has left nothing in the folder, and isn't known to come before the current
// one.
spec fn is_later_removed(other: Place, current: Place) -> Bool {
  other.is_removed
    and other.earlier == other.later_from
    and other.file.id != current.file.id
    and other.earlier >= current.later_from
    and (other.earlier > current.earlier or other.file.modified >= current.file.modified)
}

pub fn place_of(history: History, open: OpenLog) -> Place? {
  // A log is known by its device and inode, whatever it's called now.
  claim (result is not none)
    == (open.removed is not none or history.generations.any(each => each.file.id == open.id))
  claim if result is some(place) { place.is_removed == (open.removed is not none) }
  claim if result is some(place) and not place.is_removed {
    place.file.id == open.id
      and place.offset == open.offset
      and place.earlier < history.generations.size
      and place.file == history.generations[place.earlier].file
      and place.later_from == place.earlier + 1
      and place.is_sure == (history.generations[place.earlier].doubt is none)
  }

  // One that has been removed is placed in the gap that it left.
  claim if result is some(place) and open.removed is some(file) {
    place.file == file
      and place.offset == open.offset
      and Gap { earlier: place.earlier, later_from: place.later_from, is_sure: place.is_sure }
        == history.gap_of(file)
  }

  if open.removed is some(file) {
    Gap { earlier, later_from, is_sure } = history.gap_of(file)
    return Place { file, offset: open.offset, earlier, later_from, is_sure, is_removed: true }
  }

  at = try history.generations.find_where(each => each.file.id == open.id)
  found = history.generations[at]
  Place {
    file: found.file,
    offset: open.offset,
    earlier: at,
    later_from: at + 1,
    is_sure: found.doubt is none,
  }
}

fn position_among(generations: [Generation], places: [Place]) -> Position {
  proved require every each in places { each.earlier <= each.later_from <= each.earlier + 1 }
  claim (result == :unknown(:no_log_open)) == places.is_empty()
  claim if not places.is_empty() and places.all(place => place.offset <= place.file.size) {
    result is :known(_, _)
  }

  // The backlog is the rest of the current file plus every later generation.
  claim if result is :known(place, backlog) {
    places.any(own => is_same_spot(own, place) and (own.is_sure or not place.is_sure))
      and place.offset <= place.file.size
      and backlog == bytes_left(generations, place, places)
      and place.holds_compressed == has_later_compressed(place, places)
      and place.holds_uncopied == has_unfinished_uncopied(places)
  }

  // A reader is never put beyond a log that it has open and hasn't finished.
  claim if result is :known(place, _) {
    every other in places {
      if other.offset != other.file.size { place.earlier <= other.earlier }
    }
  }

  claim if result is :known(place, _) {
    if place.is_sure {
      every other in places { other.is_sure or other.offset == other.file.size }
    } else {
      places.any(other => not other.is_sure)
    }
  }

  claim if result is :known(place, _) and places.all(each => is_in_folder(generations, each)) {
    every other in places { progress(place, places) <= progress(other, places) }
  }

  place = places.min_by(place => (is_left_behind(place, places), place.file_order(), place.offset))
    else return :unknown(:no_log_open)
  if place.offset > place.file.size { return :unknown(:cut_short) }

  // An unfinished log whose place is in doubt may really be the earliest.
  is_sure = place.is_sure and places.all(other => other.is_sure or other.offset == other.file.size)
  holds_compressed =
    places.any(other => other.is_removed_after(place) and names.is_compressed(other.file.name))
  holds_uncopied = places.any(other => other.is_uncopied() and other.offset != other.file.size)
  current = Place { ..place, is_sure, holds_compressed, holds_uncopied }
  :known(current, backlog_from(generations, current) + removed_bytes_after(current, places))
}

pub fn backlog_from(generations: [Generation], place: Place) -> Int {
  claim place.later_from <= generations.size
  claim result
    == place.file.size - place.offset + generations[place.later_from..].sum(each => each.file.size)

  var backlog = place.file.size - place.offset
  for later in generations[place.later_from..] { backlog += later.file.size }
  backlog
}

// A later log that's been removed is still there for a reader that has it open. If it left a
// compressed copy, that's counted instead. One that ties with the reader's own counts as later.
fn removed_bytes_after(place: Place, places: [Place]) -> Int {
  proved require place.earlier <= place.later_from <= place.earlier + 1
  claim result == later_removed_bytes(place, places)
  claim if places.all(other => not other.is_removed) { result == 0 }

  var counted = Set<FileId>(), bytes = 0
  for at, other in places {
    invariant every id: FileId {
      counted.has(id)
        == places[..at].any(done => done.file.id == id and is_later_removed(done, place))
    }

    if other.is_removed_after(place) and counted.add(other.file.id) { bytes += other.file.size }
  }

  bytes
}

fn Place.is_removed_after(self, place: Place) -> Bool {
  @is_removed and @is_uncopied() and @file.id != place.file.id and not @is_before(place)
}

// The log has been removed, and no generation is recognized as its compressed copy.
fn Place.is_uncopied(self) -> Bool { @earlier == @later_from }

// A copy is recognized by its time, which a late write to the original spoils. Then any compressed
// generation may be the very log that the reader is in.
pub fn Place.may_be_reading(self, generation: Generation) -> Bool {
  (@is_uncopied() or @holds_uncopied) and names.is_compressed(generation.file.name)
}

// The reader was surely beyond the generation at `at`, and that can't be a copy of a removed log
// that it was in or had yet to finish.
pub spec fn is_clear_of(place: Place, at: Int, generation: Generation) -> Bool {
  place.is_sure
    and at < place.earlier
    and not (names.is_compressed(generation.file.name)
      and (place.earlier == place.later_from or place.holds_uncopied))
}

// The generation that the place's log has become, if it's still in the folder.
pub fn Place.log_now(self, then: History, now: History) -> read Generation? {
  if @is_removed { return none }
  was = then.generations[@earlier]
  now.generations.first_where(each => was.could_become(each))
}

fn Place.file_order(self) -> (Int, Int, Int) { (@earlier, @later_from, @file.modified.micros()) }
fn Place.is_before(self, other: Place) -> Bool { @file_order() < other.file_order() }

// Some readers keep old logs open. One counts as left behind if it was read to its end, and the
// very next one is open too.
fn is_left_behind(place: Place, places: [Place]) -> Bool {
  place.offset == place.file.size
    and places.any(other => other.earlier == place.later_from and place.is_before(other))
}
