import ./files { LogFile }
import ./generations { Trust }
import ./samples { four_logs, log, start }

fn minutes_left(keep: Keep?, max_age: Span? = none, logs: [LogFile] = four_logs()) -> List<Int>? {
  left = Schedule { period: 1h, keep, max_age }.time_left(generations.order(logs, none), start)
  (try left).map(time => time / 1m)
}

test "each rotation removes the generation that's past the count" {
  expect minutes_left(3) == [30, 90, 150, 210]
  expect minutes_left(4) == [90, 150, 210, 270]
  expect minutes_left(2) == [0, 30, 90, 150]
  expect minutes_left(0) == [0, 0, 0, 30]
}

test "the earlier of two limits applies" {
  expect minutes_left(none, 2h) == [0, 30, 90, 120]
  expect minutes_left(3, 200m) == [30, 90, 150, 200]
  expect minutes_left(none, none) is none
}

test "a generation goes by its number even if later ones are missing" {
  later = [log("a.1", 2, 9, 30m), log("a", 3, 9, 0s)]
  expect minutes_left(3, logs: [log("a.3", 1, 9, 90m)] + later) == [30, 150, 210]

  // It's also the log before the newest rotated one, so its time can make the next rotation due.
  expect minutes_left(3, logs: [log("a.3", 1, 9, 150m)] + later) == [0, 120, 180]
}

test "the next rotation is never overdue, or over a period away" {
  expect minutes_left(1, logs: [log("a.1", 1, 9, 900h), log("a", 2, 9, 0s)]) == [0, 60]
  expect minutes_left(1, logs: [log("a.1", 1, 9, -900h), log("a", 2, 9, 0s)]) == [60, 120]
  expect minutes_left(1, logs: [log("a", 2, 9, 0s)]) == [60]
}

test "nor is it put off by a write to an older log" {
  (older, newer) = each(("a.2", "a.1"), ("a-2027030107", "a-2027030108"))
  logs = [log(older, 1, 9, 1m), log(newer, 2, 9, 30m), log("a", 3, 9, 0s)]
  expect minutes_left(2, logs: logs)?.last() == 150
}

test "the earlier of the two newest rotated logs' answers applies" {
  (older, newer, live) = each(("a.2", "a.1", "a"), ("a.2.log", "a.1.log", "a.log"))
  (older_age, newer_age, minutes) = each((90m, 10m, 30), (70m, 40m, 20), (130m, 10m, 0))
  logs = [log(older, 1, 9, older_age), log(newer, 2, 9, newer_age), log(live, 3, each(0, 9), 0s)]
  expect minutes_left(0, logs: logs)?.last() == minutes
}

type Minutes = Int where -200 <= it <= 200
type Phase = Int where 0 <= it <= 90

// The folder may have an empty lock file too, or a copy of the newest rotated log. If times are
// trusted, those would be logs, since the user's pattern picked them.
test "whenever the newest rotated log is touched, the log before it limits the next rotation" (
  phase: Phase,
  touched: Minutes,
  other_age: Phase,
  trust: Trust?,
) {
  (older, newer, live) = each(
    ("a.2", "a.1", "a"),
    ("a-2027030107", "a-2027030108", "a"),
    ("a-2027030107", "a-2027030108", "a-2027030109"),
    ("a.2.log", "a.1.log", "a.log"),
    ("a-0001.log", "a-0002.log", "a-0003.log"),
  )
  var logs: List<LogFile> = [
    log(older, 1, 9, 1m * phase + 1h),
    log(newer, 2, 9, 1m * touched),
    log(live, 3, 9, 0s),
  ]
  match each(0, 1, 2) {
    1 if trust != :times => logs.push(log("lock", 4, 0, 1m * other_age - 5m))
    2 if trust != :times and not newer.ends_with(".log") =>
      logs.push(log("{newer}.gz", 4, 1, 1m * phase))
    else => {}
  }

  // With nothing kept, the newest file goes at the next rotation.
  schedule = Schedule { period: 1h, keep: 0, max_age: none }
  left = schedule.time_left(generations.order(logs, trust), start)?.last()
  expect left is some(next_rotation) and next_rotation <= max(1h - 1m * phase, 0s)
}

test "a stray file doesn't put off the next rotation" {
  expect minutes_left(9, logs: four_logs() + [log("state", 5, 1, 0s)])?.last() == 570
}

// The reader is 1000 bytes from a.2, 1200 from a.1 and 1230 from a. They go in 100, 110 and 120 s.
fn at_risk(bytes_per_second: Size, logs: [LogFile] = four_logs()) -> List<Int> {
  pace = Pace { bytes_read: bytes_per_second * 5, growth: 0, elapsed: 5s }
  ordered = generations.order(logs, none).generations
  risks(ordered, [0s, 100s, 110s, 120s], 1, logs.sum(file => file.size), pace).map(risk => risk.at)
}

test "a generation is at risk unless the reader gets there first" {
  expect at_risk(0) == [1, 2, 3]
  expect at_risk(10) == [1, 2, 3]  // It would reach a.2 just as that's removed.
  expect at_risk(11) == []
  expect at_risk(0, four_logs()[..3] + [log("a", 4, 0, 0s)]) == [1, 2]
}

type Small = Int where 1 <= it <= 6

// Runs the reader and the rotations a second at a time. A rotation comes every ten seconds.
test "the warnings are what a simulation loses" (
  sizes: List<Small>,
  keep: Small,
  speed: Small,
  phase: Small,
) {
  count = sizes.size
  if count < 2 { return }
  logs = List.filled_by(count, at => {
    log("a-2027-01-01-{at}", at, sizes[at] * 20, max(10s * (count - 2 - at) + 1s * phase, 0s))
  })

  // At a tie, the rotation comes first.
  var lost = List<Int>(), bytes_read = 0, oldest_kept = count - 1 - keep, second = 0
  while bytes_read < logs.sum(file => file.size) {
    for at in 1..count {
      if at < oldest_kept and bytes_read <= logs[..at].sum(file => file.size) {
        lost.push_unique(at)
      }
    }

    second += 1
    bytes_read += speed
    if (second + phase) % 10 == 0 { oldest_kept += 1 }
  }

  history = generations.order(logs, none)
  left = Schedule { period: 10s, keep, max_age: none }.time_left(history, start)
    else panic("it has a limit")
  pace = Pace { bytes_read: speed, growth: 0, elapsed: 1s }
  found = risks(history.generations, left, 1, logs.sum(file => file.size), pace)
  expect found.map(risk => Int(risk.at)) == lost
}
