// Draws the conclusions that the report prints, from two looks.
import ./generations { Generation }
import ./look { Look, Reader }
import ./pace { Speed }
import ./passed

pub data Progress { reader: Reader, speed: Speed }

pub data Findings { generations: List<Generation>, is_passed: List<Bool>, readers: List<Progress> }

pub fn of(first: Look, second: Look) -> Findings {
  require first.readers.size == second.readers.size

  // Every reader that was looked at has a say in what's passed.
  claim every at, is_passed in result.is_passed {
    if is_passed {
      every reader in second.readers { reader.position is :known(place, _) and at < place.earlier }
    }
  }

  readers = List.filled_by(second.readers.size, at => {
    reader = unless_replaced(first.readers[at], second.readers[at])
    Progress {
      reader,
      speed: pace.measure(first.history, first.readers[at], second.history, reader),
    }
  })

  generations = second.history.generations
  is_passed = passed.find(generations, readers.map(each => each.reader.position))
  Findings { generations, is_passed, readers }
}

// A process that took a reader's number between the looks says nothing about that reader.
fn unless_replaced(before: Reader, after: Reader) -> Reader {
  is_replaced = match (before.process, after.process) {
    (some(was), some(now)) => was.started != now.started
    (none, some(_)) => before.position == :unknown(:not_running)
    (_, none) => false
  }

  if is_replaced { Reader { ..after, position: :unknown(:replaced) } } else { after }
}

pub fn Findings.is_anything_unknown(self) -> Bool {
  @readers.any(each => each.reader.position is :unknown(_) or each.speed is :unmeasured(_))
}
