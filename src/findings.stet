// Draws the conclusions that the report prints, from two looks.
import ./generations { Generation }
import ./look { Look, Reader }
import ./pace { Speed }
import ./passed
import ./position { Unknown }
import ./retention { Risk, Schedule }

// `risks` is none if there's no schedule, position or speed to forecast from.
pub data Progress { reader: Reader, speed: Speed, risks: List<Risk>? }

pub data Findings {
  generations: List<Generation>,
  is_passed: List<Bool>,
  readers: List<Progress>,
  has_schedule: Bool,
}

pub fn of(first: Look, second: Look, schedule: Schedule, now: Moment) -> Findings {
  require first.readers.size == second.readers.size

  claim result.readers.size == second.readers.size

  // Every reader that was looked at has a say in what's passed.
  claim every at, is_passed in result.is_passed {
    if is_passed {
      every reader in second.readers { reader.position is :known(place, _) and at < place.earlier }
    }
  }

  // Nothing is passed if a process that's there now isn't known to be the one that was there first.
  claim every at, reader in second.readers {
    if reader.process is some(process) and first.readers[at].process?.started != process.started {
      result.readers[at].reader.position is :unknown(_) and not result.is_passed.has(true)
    }
  }

  generations = second.history.generations
  time_left = schedule.time_left(second.history, now)
  readers = List.filled_by(second.readers.size, at => {
    reader = unless_replaced(first.readers[at], second.readers[at])
    speed = pace.measure(first.history, first.readers[at], second.history, reader)
    Progress { reader, speed, risks: forecast(generations, time_left, reader, speed) }
  })

  is_passed = passed.find(generations, readers.map(each => each.reader.position))
  Findings { generations, is_passed, readers, has_schedule: time_left is not none }
}

fn forecast(
  generations: [Generation],
  time_left: List<Duration>?,
  reader: Reader,
  speed: Speed,
) -> List<Risk>? {
  :known(place, backlog) = reader.position else return none
  :measured(pace) = speed else return none
  retention.risks(generations, try time_left, place.later_from, backlog, pace)
}

// A process that took a reader's number between the looks says nothing about that reader.
fn unless_replaced(before: Reader, after: Reader) -> Reader {
  now = after.process else return after
  why: Unknown = match before.process {
    some(was) if was.started == now.started => return after
    some(_) => :replaced
    none => if before.position == :unknown(:not_running) { :replaced } else { :unidentified }
  }

  Reader { ..after, position: :unknown(why) }
}

pub fn Findings.is_anything_unknown(self) -> Bool {
  @readers.any(each => {
    :known(place, _) = each.reader.position else return true
    not place.is_sure or each.speed is :unmeasured(_)
  })
}

pub fn Findings.has_warning(self) -> Bool {
  @readers.any(each => each.risks is some(risks) and not risks.is_empty())
}
