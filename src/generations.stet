// Puts the files of a rotated log in order, and says which places are in doubt.
import ./files { FileId, LogFile }
import ./names { Rank, Series }

// The evidence to go by alone. Otherwise names give the order, and times can put it in doubt.
pub type Trust = names | times

pub table Doubt | reason: Str {
  other_name    | "not named like the others"
  no_order      | "the names give no order"
  disputed      | "names and times disagree"
  tie           | "tied with its neighbor"
  empty         | "empty, so its time says little"
}

pub data Generation {
  file: LogFile,
  rank: Rank? = none,     // what its name says, if it's in the log's series
  is_live: Bool = false,  // it has the log's name before rotation, unless times overrule that
  doubt: Doubt? = none,
}

// The generations are oldest first, and no file is there twice.
pub data History { generations: List<Generation>, series: Series?, trust: Trust? }

pub fn order(logs: [LogFile], trust: Trust?) -> History {
  // Every file is there exactly once, just as it was listed under one of its names.
  claim every log in logs { result.generations.any(each => each.file.id == log.id) }
  claim result.generations.all_distinct(each => each.file.id)
  claim every each in result.generations { logs.has(each.file) }

  // Names win over times, unless times are trusted.
  claim is_in_order(result.generations, trust else :names)

  // Times place the files that names don't, so those are in order too unless the two disagree.
  claim if times_agree(result.generations) { is_in_order(result.generations, :times) }

  // Where names give the order, a file that's named otherwise is in doubt. So are two with data
  // whose names and times disagree, unless names are trusted.
  claim if result.series is not none {
    doubts_strays(result.generations) and (trust == :names or doubts_disputes(result.generations))
  }

  // Where they give none, a file is only surely before another if times are trusted, or if nothing
  // is and the two look like generations of one log. Otherwise one may not be a log at all.
  claim if result.series is none and trust != :times { doubts_unrelated(result.generations, trust) }

  // Unless names are trusted, the live name alone doesn't put a file with data surely after two
  // of its series' logs that have newer data.
  claim trust == :names or doubts_abandoned(result.generations)

  series = main_series(logs)
  unordered = question_live_name(without_aliases(classify_all(logs, series)), trust)
  if series is none or trust == :times {
    return History { generations: order_by_times(unordered, trust), series: none, trust }
  }

  History { generations: order_by_names(unordered, checks_times: trust is none), series, trust }
}

// The live log comes last, whichever evidence orders the others.
pub spec fn precedes(a: Generation, b: Generation, evidence: Trust) -> Bool {
  if a.is_live or b.is_live { return not a.is_live }
  match evidence {
    :names => a.rank is some(first) and b.rank is some(second) and first < second
    :times => a.file.modified < b.file.modified
  }
}

pub spec fn is_in_order(generations: [Generation], evidence: Trust) -> Bool {
  every j in 0..generations.size {
    every i in 0..j { not precedes(generations[j], generations[i], evidence) }
  }
}

// No rotated log was written after one whose name puts it later, or in the same place.
pub spec fn times_agree(generations: [Generation]) -> Bool {
  every a in generations {
    every b in generations {
      if a.rank is some(first) and b.rank is some(second) and first <= second {
        a.file.modified <= b.file.modified
      }
    }
  }
}

spec fn doubts_unrelated(generations: [Generation], trust: Trust?) -> Bool {
  every j, later in generations {
    every earlier in generations[..j] {
      if is_sure_with_data(earlier) and is_sure_with_data(later) {
        trust is none
          and names.stem(earlier.file.name) == names.stem(later.file.name)
          and names.has_number(earlier.file.name)
      }
    }
  }
}

spec fn is_sure_with_data(generation: Generation) -> Bool {
  generation.doubt is none and generation.file.size > 0
}

spec fn doubts_strays(generations: [Generation]) -> Bool {
  every each in generations {
    each.rank is not none or each.is_live or each.doubt is not none
  }
}

spec fn doubts_disputes(generations: [Generation]) -> Bool {
  every a in generations {
    every b in generations {
      not is_dispute(a, b) or (a.doubt is not none and b.doubt is not none)
    }
  }
}

spec fn doubts_abandoned(generations: [Generation]) -> Bool {
  every live in generations {
    if live.is_live and is_sure_with_data(live) {
      every a in generations {
        every b in generations {
          if has_newer_data(a, live) and has_newer_data(b, live) { a.file.id == b.file.id }
        }
      }
    }
  }
}

spec fn has_newer_data(rotated: Generation, live: Generation) -> Bool {
  rotated.rank is not none and rotated.file.size > 0 and rotated.file.modified > live.file.modified
}

spec fn is_dispute(a: Generation, b: Generation) -> Bool {
  a.rank is some(first)
    and b.rank is some(second)
    and first < second
    and a.file.modified > b.file.modified
    and a.file.size > 0
    and b.file.size > 0
}

// The series that has the most files.
fn main_series(logs: [LogFile]) -> Series? {
  var counts = Map<Series, Int>()
  for log in logs {
    if names.parse(log.name) is some(parsed) { counts.increment(parsed.series) }
  }

  counts.entry_list().min_by(entry => (-entry.value, entry.key.live_name[..]))?.key
}

fn classify_all(logs: [LogFile], series: Series?) -> List<Generation> {
  claim result.map(each => each.file) == logs
  claim every each in result { each.rank is none or not each.is_live }
  claim series is not none or every each in result { each.rank is none and not each.is_live }

  logs.map(log => classify(log, series))
}

fn classify(file: LogFile, series: Series?) -> Generation {
  if names.parse(file.name) is some(parsed) and parsed.series == series {
    return Generation { file, rank: parsed.rank }
  }

  Generation { file, is_live: series?.live_name == file.name }
}

// Links can give a file several names. It counts once, under the one that says most.
fn without_aliases(generations: [Generation]) -> List<Generation> {
  claim result.all_distinct(each => each.file.id)
  claim every each in generations { result.any(kept => kept.file.id == each.file.id) }
  claim every kept in result { generations.has(kept) }

  var seen = Set<FileId>(), kept = List<Generation>()
  for each in generations.sorted_by(each => (each.rank is none, not each.is_live)) {
    if seen.add(each.file.id) { kept.push(each) }
  }

  kept
}

// A log may be written to after the next has begun, but if two are newer than the file with the
// live name, the writer has probably left that behind.
fn question_live_name(generations: [Generation], trust: Trust?) -> List<Generation> {
  claim result.map(each => each.file) == generations.map(each => each.file)
  claim trust == :names or doubts_abandoned(result)
  claim result.map(each => each.rank) == generations.map(each => each.rank)
  claim every at, each in result { generations[at].is_live or not each.is_live }

  generations.map(each => {
    if not is_abandoned(each, generations) { return each }
    match trust {
      none => Generation { ..each, doubt: :disputed }
      some(:times) => Generation { ..each, is_live: false }
      some(:names) => each
    }
  })
}

fn is_abandoned(live: Generation, generations: [Generation]) -> Bool {
  live.is_live
    and live.file.size > 0
    and generations.count(each => {
      each.rank is not none and each.file.size > 0 and each.file.modified > live.file.modified
    }) >= 2
}

// The live file always comes last, since a writer may go on writing to the one before it until it's
// told to reopen. For the same reason, an empty file's time only says when it was made.
fn order_by_times(generations: [Generation], trust: Trust?) -> List<Generation> {
  claim is_permutation(undoubted(result), undoubted(generations))
  claim is_in_order(result, :times)
  claim trust == :times or doubts_unrelated(result, trust)

  var ordered =
    generations.sorted_by(each => (each.is_live, each.file.modified, each.file.name[..]))
  for edit each in ordered {
    if each.file.size == 0 and not each.is_live { each.doubt = :empty }
  }

  doubt_ties(edit ordered, (a, b) => not b.is_live and a.file.modified == b.file.modified)
  if ordered.find_last_where(each => each.file.size > 0) is some(newest)
      and not times_can_place(ordered[newest].file, ordered[..newest], trust) {
    doubt_all(edit ordered, :no_order)
  } else if trust != :times and not numbers_run_one_way(names_with_data(ordered)) {
    doubt_all(edit ordered, :disputed)
  }

  ordered
}

fn names_with_data(generations: [Generation]) -> List<Text> {
  generations.filter(each => each.file.size > 0).map(each => each.file.name)
}

// Nobody knows whether such names count up or down, but a late write makes them seem to do both.
// The last may be the live name, which only has the numbers that they all begin with, if any.
fn numbers_run_one_way(in_order: [Text]) -> Bool {
  var numbers = in_order.map(name => names.numbers(name))
  if numbers.last() is some(newest) and numbers.all(each => each.starts_with(newest)) {
    _ = numbers.pop()
  }

  numbers.retain(each => not each.is_empty())
  numbers.is_sorted() or numbers.reversed().is_sorted()
}

// Whether its time is enough to put a file after these. One whose name isn't like theirs may be a
// lock file, and an earlier one with no number may be the live log.
fn times_can_place(file: LogFile, earlier: [Generation], trust: Trust?) -> Bool {
  trust == :times or earlier.all(each => {
    each.file.size == 0
      or (trust is none
        and names.stem(each.file.name) == names.stem(file.name)
        and names.has_number(each.file.name))
  })
}

// A file outside the series may be a generation that someone renamed, so it's placed by its time.
fn order_by_names(generations: [Generation], checks_times: Bool) -> List<Generation> {
  proved require every each in generations { each.rank is none or not each.is_live }
  claim is_permutation(undoubted(result), undoubted(generations))
  claim is_in_order(result, :names)
  claim if times_agree(result) { is_in_order(result, :times) }
  claim doubts_strays(result) and (not checks_times or doubts_disputes(result))
  claim if doubts_abandoned(generations) { doubts_abandoned(result) }

  var rotated = sorted_by_rank(generations.filter(each => each.rank is not none))
  prove every each in rotated { each.rank is not none and not each.is_live }
  doubt_ties(edit rotated, (a, b) => a.rank == b.rank)
  if checks_times {
    doubt_disputes(edit rotated)
    prove doubts_disputes(rotated)
  }

  prove is_in_order(rotated, :names)
  prove every each in rotated { each.rank is not none and not each.is_live }
  prove if times_agree(rotated) { is_in_order(rotated, :times) }

  var strays = generations.filter(each => each.rank is none and not each.is_live)
  strays.sort_by(each => each.file.modified)
  doubt_all(edit strays, :other_name)

  live = generations.filter(each => each.is_live)
  merged = merge_by_time(rotated, strays)
  proof parts_lose_nothing(generations, rotated, strays, merged)
  prove every each in live { each.rank is none }
  prove every each in merged { each.rank is none or rotated.has(each) }
  prove not checks_times or doubts_disputes(merged)
  prove if times_agree(merged + live) { times_agree(rotated) }
  proof live_keeps_its_doubt(generations, merged + live)
  merged + live
}

proof fn live_keeps_its_doubt(was: [Generation], now: [Generation]) {
  require is_permutation(undoubted(now), undoubted(was))
  require every each in now { not each.is_live or was.has(each) }

  claim if doubts_abandoned(was) { doubts_abandoned(now) }

  prove every each in now {
    was.any(own => own.file == each.file and own.rank == each.rank)
  }
}

fn sorted_by_rank(rotated: [Generation]) -> List<Generation> {
  proved require every each in rotated { each.rank is not none and not each.is_live }
  claim is_permutation(result, rotated) and is_in_order(result, :names)

  rotated.sorted_by(each => copy each.rank else [])
}

// Every generation is in one of three parts: the series, the strays or the live log.
proof fn parts_lose_nothing(
  whole: [Generation],
  rotated: [Generation],
  strays: [Generation],
  merged: [Generation],
) {
  spec named = whole.filter(each => each.rank is not none)
  spec others = whole.filter(each => each.rank is none and not each.is_live)
  spec live = whole.filter(each => each.is_live)

  require every each in whole { each.rank is none or not each.is_live }
  require is_permutation(undoubted(rotated), undoubted(named))
  require is_permutation(undoubted(strays), undoubted(others))
  require is_permutation(merged, rotated + strays)

  claim is_permutation(undoubted(merged + live), undoubted(whole))

  prove is_permutation(named + others + live, whole)
  prove is_permutation(undoubted(named + others + live), undoubted(whole))
  prove undoubted(named + others + live) == undoubted(named) + undoubted(others) + undoubted(live)
  prove is_permutation(undoubted(merged), undoubted(named) + undoubted(others))
  prove undoubted(merged + live) == undoubted(merged) + undoubted(live)
  prove is_permutation(undoubted(merged + live), undoubted(named + others + live))
}

fn doubt_all(edit generations: [Generation], doubt: Doubt) {
  claim undoubted(generations) == undoubted(old generations)
  claim every each in generations { each.doubt is not none }

  for edit each in generations { each.doubt = doubt }
}

fn merge_by_time(rotated: [Generation], strays: [Generation]) -> List<Generation> {
  proved require every each in rotated + strays { not each.is_live }
  proved require every each in strays { each.rank is none }
  claim is_permutation(result, rotated + strays)
  claim if is_in_order(rotated, :names) { is_in_order(result, :names) }
  claim if is_in_order(rotated, :times) and is_in_order(strays, :times) {
    is_in_order(result, :times)
  }

  var ordered = List<Generation>(), placed = 0
  for at, each in rotated {
    invariant is_permutation(ordered, rotated[..at] + strays[..placed])

    // What's been placed is in order, and nothing that's left belongs before any of it.
    invariant if is_in_order(rotated, :times) and is_in_order(strays, :times) {
      is_in_order(ordered, :times) and every done in ordered {
        (every next in rotated[at..] { not precedes(next, done, :times) })
          and every next in strays[placed..] { not precedes(next, done, :times) }
      }
    }

    while placed < strays.size and strays[placed].file.modified < each.file.modified {
      invariant if is_in_order(rotated, :times) and is_in_order(strays, :times) {
        is_in_order(ordered, :times) and every done in ordered {
          (every next in rotated[at..] { not precedes(next, done, :times) })
            and every next in strays[placed..] { not precedes(next, done, :times) }
        }
      }

      ordered.push(strays[placed])
      placed += 1
    }

    ordered.push(each)
  }

  ordered.extend(strays[placed..])
  ordered
}

fn doubt_ties(edit ordered: [Generation], is_tie: fn(Generation, Generation) -> Bool) {
  claim undoubted(ordered) == undoubted(old ordered)

  for at in 1..ordered.size {
    if is_tie(ordered[at - 1], ordered[at]) {
      ordered[at - 1].doubt = :tie
      ordered[at].doubt = :tie
    }
  }
}

// Doubts both files of every pair whose times are in the opposite order to their names. An empty
// file casts no doubt on another, since the one before it may have been written after it was made.
fn doubt_disputes(edit rotated: [Generation]) {
  claim undoubted(rotated) == undoubted(old rotated)
  claim every j in 0..rotated.size {
    every i in 0..j {
      if rotated[i].file.modified > rotated[j].file.modified
          and rotated[i].file.size > 0
          and rotated[j].file.size > 0 {
        rotated[i].doubt is not none and rotated[j].doubt is not none
      }
    }
  }

  var latest: Moment? = none
  for at, edit each in rotated {
    invariant every i in 0..at {
      rotated[i].file.size == 0 or (latest is some(time) and rotated[i].file.modified <= time)
    }

    // This pass doubts the second file of each pair.
    invariant every j in 0..at {
      every i in 0..j {
        rotated[i].file.size == 0
          or rotated[i].file.modified <= rotated[j].file.modified
          or rotated[j].doubt is not none
      }
    }

    if latest is some(time) and each.file.modified < time {
      each.doubt = :disputed
    } else if each.file.size > 0 {
      latest = each.file.modified
    }
  }

  var earliest: Moment? = none
  for at, edit each in reverse rotated {
    invariant every j in at..rotated.size {
      rotated[j].file.size == 0 or (earliest is some(time) and rotated[j].file.modified >= time)
    }

    invariant every j in 0..rotated.size {
      every i in 0..j {
        rotated[i].file.size == 0
          or rotated[i].file.modified <= rotated[j].file.modified
          or rotated[j].doubt is not none
      }
    }

    // The first pass doubted the second file of each pair, and this one doubts the first.
    invariant every j in 0..rotated.size {
      every i in at..j {
        rotated[j].file.size == 0
          or rotated[i].file.modified <= rotated[j].file.modified
          or rotated[i].doubt is not none
      }
    }

    if earliest is some(time) and each.file.modified > time {
      each.doubt = :disputed
    } else if each.file.size > 0 {
      earliest = each.file.modified
    }
  }
}

// The log that the last rotation put aside. If no file has the live name, the newest is taken to
// be the live one.
pub fn History.newest_rotated(self) -> Generation? {
  // In a series, its name is the last but one, whatever has been done to any file's time.
  claim if @series is not none {
    if result is some(found) {
      @generations.count(each => is_named_before(found, each)) <= 1
        and @generations.count(each => each.is_named() and not is_named_before(each, found)) >= 2
    } else {
      @generations.count(each => each.is_named()) < 2
    }
  }

  claim if @series is none { result == @generations.get(@generations.size - 2) }

  if @series is none { return @generations.get(@generations.size - 2) }

  ranked = sorted_by_rank(@generations.filter(each => each.rank is not none and not each.is_live))
  named = ranked + @generations.filter(each => each.is_live)
  prove is_permutation(named, @generations.filter(each => each.is_named()))
  [.., rotated, _] = named else return none

  // Only the last can be named after it, and neither of the last two is named before it.
  spec last = named.size - 1
  prove every each in named[..last] { not is_named_before(rotated, each) }
  prove named[..last].count(each => is_named_before(rotated, each)) == 0
  prove named.count(each => is_named_before(rotated, each)) <= 1
  prove not is_named_before(named[last], rotated) and not is_named_before(rotated, rotated)
  prove named[last - 1..].count(each => each.is_named() and not is_named_before(each, rotated)) == 2
  prove named.count(each => each.is_named() and not is_named_before(each, rotated)) >= 2
  rotated
}

// The log that the rotation before the last put aside.
pub fn History.before_newest_rotated(self) -> Generation? {
  // In a series, its name is the last of those before the newest rotated log's.
  claim if @series is not none and @newest_rotated() is some(newest) {
    if result is some(found) {
      @generations.has(found) and is_named_before(found, newest) and every each in @generations {
        not (is_named_before(found, each) and is_named_before(each, newest))
      }
    } else {
      every each in @generations { not is_named_before(each, newest) }
    }
  }

  // With no series, an empty file that isn't named like the logs may be a lock file.
  if @series is none {
    stem =
      @generations.last_where(each => each.file.size > 0).map(each => names.stem(each.file.name))
    logs = @generations.filter(each => {
      @trust == :times or each.file.size > 0 or names.stem(each.file.name) == stem
    })

    return logs.get(logs.size - 3)
  }

  newest = try @newest_rotated()
  older = @generations.filter(each => {
    not each.is_live
      and each.rank is some(rank)
      and (newest.is_live or (newest.rank is some(own) and rank < own))
  })

  sorted_by_rank(older).last()
}

// A removed log's inode is soon given to another file, such as a new live log or a compressed copy.
// So one that has changed is only the same log if writing and rotating could have made it so.
pub fn Generation.could_become(self, later: Generation) -> Bool {
  (was, now) = (@file, later.file)
  if now.id != was.id { return false }
  if now.size == was.size and now.modified == was.modified { return true }

  is_newer = @rank is some(own) and (later.is_live or (later.rank is some(rank) and rank > own))
  not is_newer
    and names.is_compressed(now.name) == names.is_compressed(was.name)
    and (now.size >= was.size or now.name == was.name)
}

fn Generation.is_named(self) -> Bool { @rank is not none or @is_live }

spec fn is_named_before(a: Generation, b: Generation) -> Bool {
  not a.is_live
    and a.rank is some(first)
    and (b.is_live or (b.rank is some(second) and first < second))
}

// How many rotations the generation has been through. Its number may say more than a count of the
// later ones does, if some of those are missing.
pub fn History.times_rotated(self, at: Size) -> Size {
  require at < @generations.size

  later = @generations.size - 1 - at
  if @series?.scheme == :numbered and @generations[at].rank is some([rank]) {
    return max(later, -rank)
  }

  later
}

// Where a removed log used to be. The first `earlier` generations come before it, and those from
// `later_from` on come after it. One in between is its compressed copy.
pub data Gap { earlier: Size, later_from: Size, is_sure: Bool }

// The name that it had last may be several rotations old. That rules out the places after the logs
// that are named as later ones, and its time chooses among the rest.
pub fn History.gap_of(self, removed: LogFile) -> Gap {
  claim result.earlier <= result.later_from <= min(result.earlier + 1, @generations.size)

  // Only a compressed file that was written in the same second is taken for its copy.
  claim every each in @generations[result.earlier..result.later_from] {
    names.is_compressed(each.file.name)
      and each.file.modified <= removed.modified
      and removed.modified - each.file.modified < 1s
  }

  // Whatever its time is, no log that's named as a later one comes before it or passes for its
  // copy.
  claim if @series is not none and classify(removed, @series).rank is some(own) {
    (every each in @generations[..result.earlier] { not (each.rank is some(rank) and rank >= own) })
      and every each in @generations[..result.later_from] {
        not (each.rank is some(rank) and rank > own)
      }
  }

  // With no copy, the gap is just after the last rotated log that has older data. If names put it
  // before such a log, its place is in doubt.
  claim if result.earlier == result.later_from {
    (result.earlier == 0 or has_older_data(@generations[result.earlier - 1], removed))
      and every at in result.later_from..@generations.size {
        if has_older_data(@generations[at], removed) {
          not result.is_sure
            and classify(removed, @series).rank is some(own)
            and @generations[..=at].any(each => each.rank is some(rank) and rank >= own)
        }
      }
  }

  // Its place is only sure if all that's before it is older, or empty.
  claim if result.is_sure {
    every each in @generations[..result.earlier] {
      each.file.size == 0 or each.file.modified < removed.modified
    }
  }

  named = classify(removed, @series)
  end = @generations.find_where(each => is_named_later(each, named)) else @generations.size
  if @generations[..end].find_where(each => is_compressed_copy(each.file, removed)) is some(at) {
    // Rotations may have renumbered the copy since, so the later names say nothing.
    is_sure = @surely_follows(named, at) and @numbers_allow(@generations[..=at], removed, [])
    return Gap { earlier: at, later_from: at + 1, is_sure }
  }

  is_disputed = @generations[end..].any(each => is_written_before(each, removed))
  last_earlier = @generations[..end].find_last_where(each => is_written_before(each, removed))
  earlier = if last_earlier is some(at) { at + 1 } else { 0 }
  is_sure = not is_disputed
    and @surely_follows(named, earlier)
    and @numbers_allow(@generations[..earlier], removed, @generations[earlier..])
  Gap { earlier, later_from: earlier, is_sure }
}

// With no series, a late write moves a removed log just as it does one in the folder. It can't have
// moved one that comes first, whose last name may be several rotations old.
fn History.numbers_allow(
  self,
  before: [Generation],
  removed: LogFile,
  after: [Generation],
) -> Bool {
  if @series is not none or @trust == :times or before.is_empty() { return true }
  numbers_run_one_way(names_with_data(before) + [removed.name] + names_with_data(after))
}

spec fn has_older_data(generation: Generation, removed: LogFile) -> Bool {
  not generation.is_live
    and generation.file.size > 0
    and generation.file.modified < removed.modified
}

fn is_written_before(generation: Generation, removed: LogFile) -> Bool {
  not generation.is_live
    and generation.file.size > 0
    and generation.file.modified < removed.modified
}

// Rotation only ever lowers a rank, so a removed log's last name still ranks above the earlier
// logs. One with the same rank is its copy, or has taken its name since.
fn is_named_later(generation: Generation, removed: Generation) -> Bool {
  (some(rank), some(own)) = (generation.rank, removed.rank) else return false
  rank > own or (rank == own and not is_compressed_copy(generation.file, removed.file))
}

// Compressors keep a file's time, though some only to the second.
fn is_compressed_copy(file: LogFile, original: LogFile) -> Bool {
  names.is_compressed(file.name)
    and (file.modified == original.modified or file.modified == original.modified.round_down(1s))
}

// Whether the removed file is named like a log, and times put it after the first `count`
// generations.
fn History.surely_follows(self, removed: Generation, count: Size) -> Bool {
  file = removed.file
  may_be_log = if @series is not none {
    removed.is_named()
  } else {
    times_can_place(file, @generations[..count], @trust)
      and (@trust == :times
        or @generations.any(each => names.stem(each.file.name) == names.stem(file.name)))
  }

  may_be_log
    and @generations[..count].all(each => each.file.size == 0 or each.file.modified < file.modified)
}

spec fn undoubted(generations: [Generation]) -> [Generation] {
  generations.map(each => Generation { ..each, doubt: none })
}
