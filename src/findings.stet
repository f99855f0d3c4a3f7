// Draws the conclusions that the report prints.
import ./generations { Generation }
import ./look { Look, Reader }
import ./passed

pub data Findings { generations: List<Generation>, is_passed: List<Bool>, readers: List<Reader> }

pub fn of(latest: Look) -> Findings {
  // Every reader that was looked at has a say in what's passed.
  claim every at, is_passed in result.is_passed {
    if is_passed {
      every reader in latest.readers { reader.position is :known(place, _) and at < place.earlier }
    }
  }

  generations = latest.history.generations
  is_passed = passed.find(generations, latest.readers.map(reader => reader.position))
  Findings { generations, is_passed, readers: latest.readers }
}
