// Works out where a reader is among the generations, and how much it has left to read.
import ./files { ByteCount, FileId, LogFile }
import ./generations { Gap, Generation, History }

// A descriptor that a reader has open for reading. If the log has been removed from the folder,
// `removed` describes it, under its last name.
pub data OpenLog { id: FileId, offset: ByteCount, removed: LogFile? = none }

// Where one open log stands. The first `earlier` generations come before it, and those from
// `later_from` on come after it.
pub data Place {
  file: LogFile,
  offset: ByteCount,
  earlier: Size,
  later_from: Size,
  is_sure: Bool,
  is_removed: Bool = false,
}

pub table Unknown | reason: Str {
  no_log_open     | "it has no log open"
  cut_short       | "its offset is past the end of a log that was cut short"
  elsewhere       | "it has a rotated log open that isn't among these generations"
  not_running     | "there's no such process"
  denied          | "only its own user or root may look at it"
  replaced        | "another process has taken its number"
  restless        | "it kept opening and closing logs"
  unreadable      | "its descriptors couldn't be read"
}

pub type Position = known(place: Place, backlog: Int) | unknown(Unknown)

pub fn locate(history: History, open_logs: [OpenLog]) -> Position {
  // A reader with no log open is never taken to be anywhere.
  claim if open_logs.is_empty() { result == :unknown(:no_log_open) }

  // For logs that are in the folder, the whole answer follows from one of the descriptors.
  claim if result is :known(place, backlog) and open_logs.all(open => open.removed is none) {
    open_logs.any(open => open.id == place.file.id and open.offset == place.offset)
      and place.earlier < history.generations.size
      and place.file == history.generations[place.earlier].file
      and backlog == history.generations[place.earlier..].sum(each => each.file.size) - place.offset
  }

  // No descriptor is overlooked.
  claim if result is :known(place, _) {
    every open in open_logs {
      if place_of(history, open) is some(other) and other.offset != other.file.size {
        place.earlier <= other.earlier
      }
    }
  }

  position_among(history.generations, open_logs.filter_map(open => place_of(history, open)))
}

pub fn place_of(history: History, open: OpenLog) -> Place? {
  // A log is known by its device and inode, whatever it's called now.
  claim (result is not none)
    == (open.removed is not none or history.generations.any(each => each.file.id == open.id))
  claim if result is some(place) { place.is_removed == (open.removed is not none) }
  claim if result is some(place) and not place.is_removed {
    place.file.id == open.id
      and place.offset == open.offset
      and place.earlier < history.generations.size
      and place.file == history.generations[place.earlier].file
      and place.later_from == place.earlier + 1
  }

  if open.removed is some(file) {
    Gap { earlier, later_from, is_sure } = history.gap_of(file)
    return Place { file, offset: open.offset, earlier, later_from, is_sure, is_removed: true }
  }

  at = try history.generations.find_where(each => each.file.id == open.id)
  found = history.generations[at]
  Place {
    file: found.file,
    offset: open.offset,
    earlier: at,
    later_from: at + 1,
    is_sure: found.doubt is none,
  }
}

fn position_among(generations: [Generation], places: [Place]) -> Position {
  claim (result == :unknown(:no_log_open)) == places.is_empty()
  claim if not places.is_empty() and places.all(place => place.offset <= place.file.size) {
    result is :known(_, _)
  }

  // The backlog is the rest of the current file plus every later generation.
  claim if result is :known(place, backlog) {
    places.has(place)
      and place.offset <= place.file.size
      and backlog
        == place.file.size
          - place.offset
          + generations[place.later_from..].sum(each => each.file.size)
          + removed_bytes_after(place, places)
  }

  // A reader is never put beyond a log that it has open and hasn't finished.
  claim if result is :known(place, _) {
    every other in places {
      if other.offset != other.file.size { place.earlier <= other.earlier }
    }
  }

  place = places.min_by(place => (is_left_behind(place, places), place.file_order(), place.offset))
    else return :unknown(:no_log_open)
  if place.offset > place.file.size { return :unknown(:cut_short) }

  :known(place, backlog_from(generations, place) + removed_bytes_after(place, places))
}

pub fn backlog_from(generations: [Generation], place: Place) -> Int {
  var backlog = place.file.size - place.offset
  for later in generations[place.later_from..] { backlog += later.file.size }
  backlog
}

// A later log that's been removed is still there for a reader that has it open. If it left a
// compressed copy, that's counted instead.
fn removed_bytes_after(place: Place, places: [Place]) -> Int {
  claim if places.all(other => not other.is_removed) { result == 0 }

  later = places.filter(other => {
    other.is_removed and other.earlier == other.later_from and place.is_before(other)
  })

  Map.of(later, other => (other.file.id, Int(other.file.size))).values().sum()
}

fn Place.file_order(self) -> (Int, Int, Int) { (@earlier, @later_from, @file.modified.micros()) }
fn Place.is_before(self, other: Place) -> Bool { @file_order() < other.file_order() }

// Some readers keep old logs open. One counts as left behind if it was read to its end, and the
// very next one is open too.
fn is_left_behind(place: Place, places: [Place]) -> Bool {
  place.offset == place.file.size
    and places.any(other => other.earlier == place.later_from and place.is_before(other))
}
