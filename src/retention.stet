// Forecasts which generations retention will remove before a reader reaches them.
import ./generations { Generation, History }
import ./pace { Pace }

pub type Keep = Int where it >= 0, "can't be negative"
pub type Span = Duration where it > 0s, "has to be longer than 0s"

// A generation is removed by whichever limit it meets first.
pub data Schedule {
  period: Span,    // from one rotation to the next
  keep: Keep?,     // how many rotated generations are kept, besides the live one
  max_age: Span?,  // counted from a generation's last write
}

// Returns how long each generation has left, or none if the schedule has no limit. One that's
// overdue has 0s.
pub fn Schedule.time_left(self, history: History, now: Moment) -> List<Duration>? {
  claim (result is none) == (@keep is none and @max_age is none)
  claim if result is some(times) { times.size == history.generations.size }

  // No generation is forecast to last longer than the schedule lets it.
  claim if result is some(times) {
    every at, left in times { left.micros() <= micros_allowed(self, history, now, at) }
  }

  // Nor is one forecast to go sooner, unless that's over 30 years away, where times are clamped.
  claim if result is some(times) and now < year_10000 {
    every at, left in times {
      left.micros() == micros_allowed(self, history, now, at) or left > thirty_years
    }
  }

  if @keep is none and @max_age is none { return none }

  next_rotation = @until_rotation(history, now)
  List.filled_by(history.generations.size, at => {
    var left = forever
    if @keep is some(keep) {
      left = next_rotation + @period * (keep - history.times_rotated(at))
    }

    if @max_age is some(age) {
      left = min(left, history.generations[at].file.modified + age - now)
    }

    max(left, 0s)
  })
}

const thirty_years = 24h * 365 * 30
const year_10000 = Moment.from_seconds(253_402_300_800)

// How long the schedule lets a generation stay. With `keep`, it goes at the first rotation that
// makes it more than that many rotations old. That's counted from the files after it, or from the
// number in its name.
pub spec fn micros_allowed(schedule: Schedule, history: History, now: Moment, at: Int) -> Int {
  generation = history.generations.get(at) else return 0
  var allowed = Int.max_value()
  if schedule.max_age is some(age) {
    allowed = min(allowed, generation.file.modified.micros() + age.micros() - now.micros())
  }

  if schedule.keep is some(keep) {
    period = schedule.period.micros()
    next = micros_to_rotation(period, history, now)
    allowed = min(allowed, next + period * (keep - history.generations[at + 1..].size))
    if history.series?.scheme == :numbered and generation.rank is some([rank]) {
      allowed = min(allowed, next + period * (keep + rank))
    }
  }

  max(allowed, 0)
}

// The next rotation is a period after the last write to the newest rotated log, or two after that
// to the log before it if that's earlier, or else is due now.
spec fn micros_to_rotation(period: Int, history: History, now: Moment) -> Int {
  rotated = history.newest_rotated() else return 0
  since = now.micros() - rotated.file.modified.micros()
  var next = period - max(since, 0)
  if history.before_newest_rotated() is some(older) {
    next = min(next, older.file.modified.micros() + 2 * period - now.micros())
  }

  max(next, 0)
}

// A log is taken to have been rotated at its last write. If it went quiet earlier, removals are
// forecast too soon, which is the safe side. A late write would put them off, so two logs are
// asked.
fn Schedule.until_rotation(self, history: History, now: Moment) -> Duration {
  claim 0s <= result <= @period
  claim result.micros() <= micros_to_rotation(@period.micros(), history, now)
  claim if now < year_10000 {
    result.micros() == micros_to_rotation(@period.micros(), history, now) or result > thirty_years
  }

  rotated = history.newest_rotated() else return 0s
  var next = rotated.file.modified + @period
  if history.before_newest_rotated() is some(older) {
    next = min(next, older.file.modified + @period * 2)
  }

  (next - now).clamp(0s, @period)
}

// A generation, by its index, that a reader would reach too late.
pub data Risk { at: Size, removed_in: Duration, bytes_before: Int }

// The reader has `backlog` bytes to read, which end with the generations from `later_from` on. The
// file that it has open is safe, since it can finish that after its removal.
pub fn risks(
  generations: [Generation],
  time_left: [Duration],
  later_from: Size,
  backlog: Int,
  pace: Pace,
) -> List<Risk> {
  require time_left.size == generations.size and later_from <= generations.size

  // There's a warning for just those generations ahead that have something in them, and that the
  // reader won't have reached by the time they're removed.
  claim every at in later_from..generations.size {
    result.any(risk => risk.at == at)
      == (generations[at].file.size > 0
        and not arrives_within(pace, backlog - bytes_in(generations[at..]), time_left[at].micros()))
  }

  claim every risk in result { later_from <= risk.at < generations.size }

  // A reader that has stopped is warned about all that it has yet to open.
  claim if pace.bytes_read == 0 {
    every at in later_from..generations.size {
      if generations[at].file.size > 0 { result.any(risk => risk.at == at) }
    }
  }

  var found = List<Risk>(), bytes_before = backlog
  for at in reverse later_from..generations.size {
    invariant bytes_before == backlog - bytes_in(generations[at..])

    size = generations[at].file.size
    bytes_before -= size
    if size > 0 and is_too_slow(pace, bytes_before, time_left[at]) {
      found.push(Risk { at, removed_in: time_left[at], bytes_before })
    }
  }

  found.reversed()
}

pub spec fn bytes_in(generations: [Generation]) -> Int { generations.sum(each => each.file.size) }

// At its speed, the reader gets through `bytes` in less than that many microseconds.
pub spec fn arrives_within(pace: Pace, bytes: Int, micros: Int) -> Bool {
  pace.bytes_read > 0 and bytes * pace.elapsed.micros() < pace.bytes_read * micros
}

fn is_too_slow(pace: Pace, bytes: Int, time: Duration) -> Bool {
  pace.bytes_read == 0
    or i128(bytes) * i128(pace.elapsed.micros()) >= i128(pace.bytes_read) * i128(time.micros())
}
