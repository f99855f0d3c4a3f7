// The looks that came before a run's second one, and which of them count.
import ./findings { is_same_process }
import ./generations { Generation }
import ./look { Look, Reader }
import ./pace { Speed }
import ./position { Place, is_clear_of }
import ./retention { Span }

// The looks are oldest first, and the last is this run's first. Without a history it's the only
// one, and there's no window.
pub data Past { looks: List<Look>, window: Span? } where looks.size > 0

pub fn Past.first_look(self) -> read Look { @looks[@looks.size - 1] }

// The window ends at the second look, and this run's first always counts as within it.
pub spec fn Past.is_within_window(self, at: Int, second: Look) -> Bool {
  seen = @looks.get(at) else return false
  at == @looks.size - 1 or (@window is some(window) and second.ended_at - seen.ended_at <= window)
}

pub fn Past.is_recent(self, at: Size, second: Look) -> Bool {
  require at < @looks.size
  claim result == @is_within_window(at, second)

  if at == @looks.size - 1 { return true }
  window = @window else return false
  second.ended_at - @looks[at].ended_at <= window
}

// A reader that was placed, and the index of the look that placed it.
pub data Sighting { when: Size, reader: Reader }

// The look placed this very process, and none since has found its position unknown for any reason
// but that it was between logs.
pub spec fn Past.remembers(self, sighting: Sighting, reader: Reader) -> Bool {
  seen = @looks.get(sighting.when) else return false
  seen.reader(reader.pid) == sighting.reader
    and sighting.reader.position is :known(_, _)
    and every when in sighting.when..@looks.size {
      if @looks[when].reader(reader.pid) is some(was) {
        is_same_process(was, reader) and (was.position is :known(_, _) or is_between_logs(was))
      }
    }
}

pub spec fn is_between_logs(reader: Reader) -> Bool {
  reader.position == :unknown(:no_log_open) and reader.process is some(own) and not own.has_ended
}

// They're oldest first.
fn Past.sightings_of(self, reader: Reader) -> List<Sighting> {
  claim every each in result { @remembers(each, reader) }
  claim every each: Sighting {
    if @remembers(each, reader) { result.has(each) }
  }

  claim every j in 0..result.size {
    every i in 0..j { result[i].when < result[j].when }
  }

  process = reader.process else return []
  var found = List<Sighting>()
  for when, seen in @looks {
    was = seen.reader(reader.pid) else continue
    if was.process?.started != process.started or was.is_lost() {
      found.clear()
    } else if was.position is :known(_, _) {
      found.push(Sighting { when, reader: was })
    }
  }

  found
}

// The reader's speed since the earliest sighting by an earlier run that it can be measured from.
pub fn Past.speed_since_earlier_run(self, second: Look, reader: Reader) -> Speed? {
  spec usable = @usable_sightings(second, reader)
  claim if result is some(speed) {
    speed is :measured(_) and any at, each in usable {
      speed == @speed_since(each, second, reader) and every earlier in usable[..at] {
        @speed_since(earlier, second, reader) is :unmeasured(_)
      }
    }
  } else {
    every each in usable { @speed_since(each, second, reader) is :unmeasured(_) }
  }

  for each in @usable_sightings(second, reader) {
    speed = @speed_since(each, second, reader)
    if speed is :measured(_) { return speed }
  }

  none
}

// Those by earlier runs, within the window, since the reader last moved backward.
fn Past.usable_sightings(self, second: Look, reader: Reader) -> List<Sighting> {
  spec seen = @sightings_of(reader)
  claim result == seen[@last_restart(seen, second, reader)..].filter(each => {
    each.when < @looks.size - 1 and @is_within_window(each.when, second)
  })

  sightings = @sightings_of(reader)
  sightings[@last_restart(sightings, second, reader)..].filter(each => {
    each.when < @looks.size - 1 and @is_recent(each.when, second)
  })
}

// How many of the sightings are from before the reader last moved backward.
fn Past.last_restart(self, seen: [Sighting], second: Look, reader: Reader) -> Size {
  claim result <= seen.size
  claim result == 0 or @went_back_after(seen, result - 1, second, reader)
  claim every at in result..seen.size { not @went_back_after(seen, at, second, reader) }

  var count = seen.size
  while count > 0 and not @went_back_after(seen, count - 1, second, reader) { count -= 1 }

  count
}

fn Past.speed_since(self, sighting: Sighting, second: Look, reader: Reader) -> Speed {
  pace.measure(@looks[sighting.when].history, sighting.reader, second.history, reader)
}

// Whether the reader moved backward from that sighting to the next, or else to the second look.
fn Past.went_back_after(self, seen: [Sighting], at: Size, second: Look, reader: Reader) -> Bool {
  (history, was) = (@looks[seen[at].when].history, seen[at].reader)
  next = seen.get(at + 1) else return pace.has_gone_back(history, was, second.history, reader)
  pace.has_gone_back(history, was, @looks[next.when].history, next.reader)
}

// What counts of the latest sighting of a reader that has no log open.
pub data LastSeen {
  log: Text?,  // the present name of the log that it was in, unless that has been removed
  ago: Duration,
  is_sure: Bool,
  is_beyond: List<Bool>,  // for each generation at the second look
}

pub fn Past.last_seen(self, second: Look, reader: Reader) -> LastSeen? {
  claim if result is some(found) {
    is_between_logs(reader) and found.is_beyond.size == second.history.generations.size
  }

  claim every at in 0..second.history.generations.size {
    (result is some(found) and found.is_beyond[at]) == @last_saw_beyond(second, reader, at)
  }

  if @window is none or reader.position is :known(_, _) or reader.is_lost() { return none }
  sightings = @sightings_of(reader)
  latest = try sightings.last()
  :known(place, _) = latest.reader.position else panic("a sighting has a place")
  prove every later in latest.when + 1..@looks.size {
    if @looks[later].reader(reader.pid) is some(other) and other.position is :known(_, _) {
      @remembers(Sighting { when: later, reader: other }, reader)
    }
  }

  (then, now) = (@looks[latest.when].history, second.history)
  LastSeen {
    log: place.log_now(then, now)?.file.name,
    ago: reader.seen_at - latest.reader.seen_at,
    is_sure: place.is_sure,
    is_beyond: still_behind(place, then.generations, now.generations),
  }
}

// Says of each generation now whether it was surely before the place then, and is unchanged.
fn still_behind(place: Place, then: [Generation], now: [Generation]) -> List<Bool> {
  claim result.size == now.size
  claim every at, each in now { result[at] == was_behind(each, place, then) }

  behind = then[..place.earlier].filter(each => each.doubt is none)
  stamps = Set.of(behind.map(each => (each.file.id, each.file.size, each.file.modified)))
  now.map(each => {
    place.is_sure
      and not place.may_be_reading(each)
      and stamps.has((each.file.id, each.file.size, each.file.modified))
  })
}

// With a history, a reader that has no log open is beyond a generation if the latest look that
// placed it saw it surely beyond that very file, with the size and time that it has now.
pub spec fn Past.last_saw_beyond(self, second: Look, reader: Reader, at: Int) -> Bool {
  generation = second.history.generations.get(at) else return false
  @window is not none and is_between_logs(reader) and any when, seen in @looks {
    seen.reader(reader.pid) is some(was)
      and was.position is :known(place, _)
      and @remembers(Sighting { when, reader: was }, reader)
      and was_behind(generation, place, seen.history.generations)
      and @is_latest(when, reader)
  }
}

spec fn Past.is_latest(self, when: Int, reader: Reader) -> Bool {
  every later, seen in @looks {
    later <= when or not (seen.reader(reader.pid) is some(other) and other.position is :known(_, _))
  }
}

spec fn was_behind(generation: Generation, place: Place, then: [Generation]) -> Bool {
  any at, was in then {
    is_clear_of(place, at, generation)
      and was.doubt is none
      and was.file.id == generation.file.id
      and was.file.size == generation.file.size
      and was.file.modified == generation.file.modified
  }
}
