// The looks that came before a run's second one, and which of them count.
import ./findings { is_same_process }
import ./look { Look, Reader }
import ./pace { Speed }
import ./retention { Span }

// The looks are oldest first, and the last is this run's first. Without a history it's the only
// one, and there's no window.
pub data Past { looks: List<Look>, window: Span? } where looks.size > 0

pub fn Past.first_look(self) -> read Look { @looks[@looks.size - 1] }

// The window ends at the second look, and this run's first always counts as within it.
pub spec fn Past.is_within_window(self, at: Int, second: Look) -> Bool {
  seen = @looks.get(at) else return false
  at == @looks.size - 1 or (@window is some(window) and second.ended_at - seen.ended_at <= window)
}

pub fn Past.is_recent(self, at: Size, second: Look) -> Bool {
  require at < @looks.size
  claim result == @is_within_window(at, second)

  if at == @looks.size - 1 { return true }
  window = @window else return false
  second.ended_at - @looks[at].ended_at <= window
}

// A reader that was placed, and the index of the look that placed it.
pub data Sighting { when: Size, reader: Reader }

// The look placed this very process, and none since has found its position unknown for any reason
// but that it had no log open.
pub spec fn Past.remembers(self, sighting: Sighting, reader: Reader) -> Bool {
  seen = @looks.get(sighting.when) else return false
  seen.reader(reader.pid) == sighting.reader
    and sighting.reader.position is :known(_, _)
    and every when in sighting.when..@looks.size {
      if @looks[when].reader(reader.pid) is some(was) {
        is_same_process(was, reader)
          and (was.position is :known(_, _) or was.position == :unknown(:no_log_open))
      }
    }
}

// They're oldest first.
fn Past.sightings_of(self, reader: Reader) -> List<Sighting> {
  claim every each in result { @remembers(each, reader) }
  claim every each: Sighting {
    if @remembers(each, reader) { result.has(each) }
  }

  claim every j in 0..result.size {
    every i in 0..j { result[i].when < result[j].when }
  }

  process = reader.process else return []
  var found = List<Sighting>()
  for when, seen in @looks {
    was = seen.reader(reader.pid) else continue
    if was.process?.started != process.started or was.is_lost() {
      found.clear()
    } else if was.position is :known(_, _) {
      found.push(Sighting { when, reader: was })
    }
  }

  found
}

// The reader's speed since the earliest sighting by an earlier run that it can be measured from.
pub fn Past.speed_since_earlier_run(self, second: Look, reader: Reader) -> Speed? {
  spec seen = @sightings_of(reader)
  claim if result is some(speed) {
    any at, each in seen {
      @is_usable(seen, at, second, reader)
        and speed == @speed_since(each, second, reader)
        and every earlier in 0..at { not @is_usable(seen, earlier, second, reader) }
    }
  } else {
    every at in 0..seen.size { not @is_usable(seen, at, second, reader) }
  }

  sightings = @sightings_of(reader)
  var start = sightings.size
  while start > 0 and not @went_back_after(sightings, start - 1, second, reader) { start -= 1 }

  for each in sightings[start..] {
    if each.when == @looks.size - 1 or not @is_recent(each.when, second) { continue }
    speed = @speed_since(each, second, reader)
    if speed is :measured(_) { return speed }
  }

  none
}

// An earlier run saw it within the window, it hasn't been seen to go back since, and there's a
// speed.
spec fn Past.is_usable(self, seen: [Sighting], at: Int, second: Look, reader: Reader) -> Bool {
  sighting = seen.get(at) else return false
  sighting.when < @looks.size - 1
    and @is_within_window(sighting.when, second)
    and (every later in at..seen.size { not @went_back_after(seen, later, second, reader) })
    and @speed_since(sighting, second, reader) is :measured(_)
}

fn Past.speed_since(self, sighting: Sighting, second: Look, reader: Reader) -> Speed {
  pace.measure(@looks[sighting.when].history, sighting.reader, second.history, reader)
}

// Whether the reader moved backward from that sighting to the next, or else to the second look.
fn Past.went_back_after(self, seen: [Sighting], at: Size, second: Look, reader: Reader) -> Bool {
  (history, was) = (@looks[seen[at].when].history, seen[at].reader)
  next = seen.get(at + 1) else return pace.has_gone_back(history, was, second.history, reader)
  pace.has_gone_back(history, was, @looks[next.when].history, next.reader)
}
