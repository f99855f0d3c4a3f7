// The proofs take the numbers as read. These tests go through real names.
import ./samples { log, open_log, removed_log }

table Naming | of: fn(Int, Int) -> Text {
  numbered   | numbered_name
  from_zero  | name_from_zero
  dated      | dated_name
}

// Each of these names the generation at `at`, when the live one is at `live`.
fn numbered_name(at: Int, live: Int) -> Text {
  if at == live { "a" } else { "a.{live - at}" }
}

fn name_from_zero(at: Int, live: Int) -> Text {
  if at == live { "a" } else { "a.{live - at - 1}" }
}

fn dated_name(at: Int, live: Int) -> Text {
  if at == live { "a" } else { "a-2027-01-01-{at}" }
}

fn backlog_among(logs: [LogFile], trust: Trust?, open_logs: [OpenLog]) -> Int {
  history = order(logs.sorted_by(file => file.name[..]), trust)
  :known(_, backlog) = locate(history, open_logs) else panic("the reader has a log open")
  backlog
}

type Few = Int where 0 <= it <= 3
type Hours = Int where -3 <= it <= 42

// Each generation has a size, and the hours since its last write.
type Generations = List<(Few, Hours)> where 1 <= it.size <= 14
type Descriptors = List<(u8, Few)> where 1 <= it.size <= 3

test "a rotation changes no backlog, whatever the times, even with empty logs and several open" (
  drawn: Generations,
  descriptors: Descriptors,
  naming: Naming,
  trusts_names: Bool,
) {
  (count, name_of) = (drawn.size, naming.of)
  trust: Trust? = if trusts_names { :names } else { none }
  before =
    List.filled_by(count, at => log(name_of(at, count - 1), at, drawn[at].0, 1h * drawn[at].1))

  after = before.map(file => LogFile { ..file, name: name_of(file.id.inode, count) })
    + [log("a", count, 0, 0s)]
  open_logs = descriptors.map(((chosen, offset)) => {
    at = Int(chosen) % count
    open_log(at, min(offset, drawn[at].0))
  })

  backlog = backlog_among(before, trust, open_logs)
  expect backlog_among(after, trust, open_logs) == backlog

  // Retention may remove the oldest in the same rotation, before or after it's renamed.
  oldest = each(before[0], after[0])
  still_open = open_logs.map(open => {
    if open.id == oldest.id { removed_log(oldest, open.offset) } else { open }
  })

  expect backlog_among(after[1..], trust, still_open) == backlog
}

test "a later log isn't taken for a removed one's copy, even if both were touched at once" {
  after = [log("a.2.gz", 2, 20, 1m), log("a.1", 3, 30, 1m), log("a", 4, 0, 0s)]
  expect backlog_among(after, none, [removed_log(log("a.3", 1, 1000, 1m), 0)]) == 1050
}

test "a rotation that follows a late write keeps the backlog, but puts the reader in doubt" {
  before = [log("a.1", 1, 200, 1m), log("a", 2, 30, 2m)]
  after = [log("a.2", 1, 200, 1m), log("a.1", 2, 30, 2m), log("a", 3, 0, 0s)]
  reader = [open_log(each(1, 2), 0)]
  expect locate(order(after, none), reader) is :known(place, _) and not place.is_sure

  trust: Trust? = each(none, :names)
  expect backlog_among(after, trust, reader) == backlog_among(before, trust, reader)
}
