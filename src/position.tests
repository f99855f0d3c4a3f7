import ./generations { Trust }
import ./samples { four_logs, log, open_log, removed_log }

fn summary(open_logs: [OpenLog], logs: [LogFile] = four_logs(), trust: Trust? = none) -> Text {
  match locate(generations.order(logs, trust), open_logs) {
    :known(place, backlog) => "{place.file.name} {backlog}"
    :unknown(why) => why.name
  }
}

test "the backlog is the rest of the file and every later one" {
  expect summary([open_log(1, 0)]) == "a.3 1234"
  expect summary([open_log(2, 100)]) == "a.2 134"
  expect summary([open_log(2, 200)]) == "a.2 34"
  expect summary([open_log(4, 4)]) == "a 0"
}

test "a reader with no log open has an unknown position" {
  expect summary([]) == "no_log_open"
  expect summary([open_log(9, 0)]) == "no_log_open"
  expect summary([OpenLog { id: FileId { device: 2, inode: 1 }, offset: 0 }]) == "no_log_open"
}

test "an offset past the end says nothing about what's left" {
  expect summary([open_log(4, 5)]) == "cut_short"
}

test "with several logs open, the reader is at the earliest that it hasn't left" {
  expect summary([open_log(4, 4), open_log(2, 100)]) == "a.2 134"
  expect summary([open_log(3, 20), open_log(3, 10)]) == "a.1 24"
  expect summary([open_log(2, 200), open_log(3, 30), open_log(4, 1)]) == "a 3"
  expect summary([open_log(2, 200), open_log(4, 1)]) == "a.2 34"
}

test "a reader in an empty generation that was renumbered keeps its backlog if times are trusted" {
  logs = [log("a.0", 1, 0, 3h), log("a.9", 2, 1, 2h), log("a", 3, 0, 1h)]
  expect summary([open_log(1, 0)], logs, :times) == "a.0 1"
  expect summary([open_log(1, 0)], logs) == "a.0 0"
}

test "a reader can finish a log that retention has removed" {
  oldest = log("a.4", 8, 50_000, 210m)
  expect summary([removed_log(oldest, 20_000)]) == "a.4 31234"
  expect summary([removed_log(oldest, 20_000), open_log(4, 4)]) == "a.4 31234"
  expect summary([removed_log(oldest, 50_000), open_log(1, 1000)]) == "a.3 234"
}

test "later logs that are removed but open count once each" {
  next = log("a.4", 8, 50_000, 210m)
  opened = [removed_log(next, 0), removed_log(next, 0), removed_log(log("a.4", 9, 9, 270m), 9)]
  expect summary(opened) == "a.4 51234"
  expect summary(opened + [removed_log(log("a.4", 10, 100_000, 330m), 0)]) == "a.4 151243"
}

test "a removed log that was written at the same time as the reader's still counts" {
  (current, tied) = (log("a.4", 8, 50_000, 210m), log("a.5", 9, 700_000, 210m))
  expect summary([removed_log(current, 0), removed_log(tied, 0)]) == "a.4 751234"
}

test "a removed log that's open twice counts once, even if it's written to meanwhile" {
  opened = [removed_log(log("a", 8, 500, 2s), 100), removed_log(log("a", 8, 500, 1s), 100)]
  expect summary(opened) == "a 404"
}

test "a removed log's compressed copy is neither before it nor after it" {
  var logs = four_logs()
  logs[1] = log("a.2.gz", 7, 15, each(90m, 90m - 5us))
  original = removed_log(log("a.1", 2, 200, 90m - 5us), 100)
  expect summary([original], logs) == "a.1 134"
  expect place_of(generations.order(logs, none), original)
    is some(Place { earlier: 1, is_sure: true, .. })
}

test "a removed log that's compressed is only noted if it's later than the reader's" {
  history = generations.order(four_logs(), none)
  packed = removed_log(log("a.5.gz", 8, 50, 270m), 0)
  earlier = removed_log(log("a.6", 9, 50, 330m), 0)
  expect locate(history, [earlier, packed]) is :known(Place { holds_compressed: true, .. }, _)
  expect locate(history, [packed]) is :known(Place { holds_compressed: false, .. }, _)
}

test "a removed file is placed for sure only if its name and its time agree" {
  history = generations.order(four_logs(), none)
  expect history.gap_of(log("a.1", 8, 9, 1h)) == Gap { earlier: 2, later_from: 2, is_sure: true }
  expect history.gap_of(log("a", 8, 9, -1s)) == Gap { earlier: 3, later_from: 3, is_sure: true }
  expect not history.gap_of(log("a.4", 8, 9, 1h)).is_sure
  expect not history.gap_of(log("scratch", 8, 9, 1h)).is_sure
}

test "with no series, its number has to agree too" {
  logs = [log("a.4.log", 1, 9, 4h), log("a.3.log.gz", 2, 9, 3h), log("a.1.log", 3, 9, 1h)]
  (name, age, is_sure) = each(
    ("a.2.log", 2h, true),
    ("a.5.log", 2h, false),
    ("a.1.log", 5h, true),   // It's the oldest, under a name that it had long ago.
    ("a.1.log", 3h, true),   // Its copy has been renumbered.
    ("a.5.log", 3h, false),  // A late write gave it the time of a later log.
  )
  expect generations.order(logs, none).gap_of(log(name, 8, 9, age)).is_sure == is_sure
  expect generations.order(logs, :times).gap_of(log(name, 8, 9, age)).is_sure
}

table Naming  | of: fn(Int, Int) -> Text {
  numbered    | numbered_name
  dated       | dated_name
  unrelated   | unrelated_name
  one_by_hand | name_with_one_by_hand
  shuffled    | shuffled_name
}

fn numbered_name(at: Int, count: Int) -> Text {
  if at == count - 1 { "a" } else { "a.{count - 1 - at}" }
}

fn dated_name(at: Int, _count: Int) -> Text { "a-2027-01-01-{at}.log" }
fn unrelated_name(at: Int, _count: Int) -> Text { "x{at * 37 % 11}y{at}" }

fn name_with_one_by_hand(at: Int, count: Int) -> Text {
  if at == count / 2 { "kept" } else { numbered_name(at, count) }
}

fn shuffled_name(at: Int, count: Int) -> Text {
  if at == count - 1 { "a" } else { "a.{at * 3571 % 9973}" }
}

test "the backlog is the bytes after the reader's, whatever the files are called" (
  sizes: List<u16>,
  chosen: u8,
  read_so_far: u16,
  naming: Naming,
) {
  if sizes.is_empty() { return }
  at = Int(chosen) % sizes.size
  offset = min(read_so_far, sizes[at])
  name_of = naming.of
  logs =
    List.filled_by(sizes.size, i => log(name_of(i, sizes.size), i, sizes[i], 1h * (sizes.size - i)))

  // Names win unless times are trusted, so only then may logs swap their numbers.
  trust: Trust? = if naming == :shuffled { :times } else { each(none, :times) }
  history = generations.order(logs.sorted_by(file => file.name[..]), trust)
  unread = sizes.sum(size => Int(size)) - sizes[..at].sum(size => Int(size)) - offset
  expect locate(history, [open_log(at, offset)]) is :known(_, backlog) and backlog == unread
}
