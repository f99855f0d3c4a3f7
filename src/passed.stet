// Decides which generations every reader has passed.
import ./generations { Generation }
import ./position { Position, is_clear_of }

// Returns, for each generation, whether it's passed. Each named reader has either a position, or
// a list in `recalled` that says which generations it was last seen beyond.
pub fn find(
  generations: [Generation],
  positions: [Position],
  recalled: [List<Bool>] = [],
) -> List<Bool> {
  require recalled.all(is_beyond => is_beyond.size == generations.size)
  claim result.size == generations.size

  // A generation is passed only when every reader was seen beyond it.
  claim every at, is_passed in result {
    if is_passed {
      positions.size + recalled.size > 0
        and (every each in positions {
          each is :known(place, _) and is_clear_of(place, at, generations[at])
        })
        and every is_beyond in recalled { is_beyond[at] }
    }
  }

  // One reader whose own place is in doubt keeps every generation from being passed.
  claim if positions.any(each => each is :known(place, _) and not place.is_sure) {
    not result.has(true)
  }

  // The log that may still be written to is never passed, and nor is one whose place is in doubt.
  claim every at, is_passed in result {
    if is_passed { at < generations.size - 1 and generations[at].doubt is none }
  }

  // Any other generation is passed once every reader is surely beyond it.
  claim every at in 0..generations.size - 1 {
    if generations[at].doubt is none
        and positions.size + recalled.size > 0
        and (every is_beyond in recalled { is_beyond[at] })
        and every each in positions {
          each is :known(place, _) and is_clear_of(place, at, generations[at])
        } {
      result[at]
    }
  }

  if positions.is_empty() and recalled.is_empty() { return List.filled(generations.size, false) }

  slowest = positions.map(each => count_surely_passed(each)).min() else generations.size
  end = min(slowest, generations.size - 1)
  List.filled_by(generations.size, at => {
    at < end
      and generations[at].doubt is none
      and not positions.any(
        each => each is :known(place, _) and place.may_be_reading(generations[at])
      )
      and recalled.all(is_beyond => is_beyond[at])
  })
}

// A reader whose own file can't be placed for sure isn't known to be beyond anything.
fn count_surely_passed(position: Position) -> Size {
  if position is :known(place, _) and place.is_sure { place.earlier } else { 0 }
}
