import ./files { LogFile }
import ./samples { four_logs, log, open_log, removed_log }

// Each reader is at the start of the file with its inode.
fn passed_names(inodes: [Int], logs: [LogFile] = four_logs()) -> Text {
  history = generations.order(logs, none)
  positions = inodes.map(inode => position.locate(history, [open_log(inode, 0)]))
  var listed = List<Text>()
  for at, is_passed in find(history.generations, positions) {
    if is_passed { listed.push(history.generations[at].file.name) }
  }

  listed.join(" ")
}

test "the slowest reader decides what's passed" {
  expect passed_names([4]) == "a.3 a.2 a.1"
  expect passed_names([4, 2, 3]) == "a.3"
  expect passed_names([4, 1]) == ""
}

test "nothing is passed without a position for every reader" {
  expect passed_names([4, 9]) == ""
  expect passed_names([]) == ""
}

test "a stray file is never passed, and holding one open passes nothing" {
  logs = four_logs() + [log("README", 5, 9, 900h), log("importer.lock", 6, 9, 0s)]
  expect passed_names([4], logs) == "a.3 a.2 a.1"
  expect passed_names([6], logs) == ""
}

test "a reader at the end of a generation hasn't passed it" {
  history = generations.order(four_logs(), none)
  expect find(history.generations, [position.locate(history, [open_log(2, 200)])])
    == [true, false, false, false]
}

test "touching an old log doesn't make later ones passed" {
  var logs = four_logs()
  logs[0] = log("a.3", 1, 1000, 1s)
  expect passed_names([each(1, 2, 3)], logs) == ""
}

test "a reader that hasn't finished a file in doubt passes nothing, whatever else it has open" {
  // This may well be the oldest generation, renamed and touched.
  history = generations.order(four_logs() + [log("kept", 5, 9, 1m)], none)
  (offset, count) = each((8, 0), (9, 2))
  reader = position.locate(history, [open_log(3, 0), open_log(5, offset)])
  expect find(history.generations, [reader]).count(is_passed => is_passed) == count
}

// A rotated log is named by its age in hours, or by the hour in which it was written.
table Naming | of: fn(Int) -> Text {
  numbered   | numbered_name
  dated      | dated_name
  infix      | infix_name
  padded     | padded_name
  epoch      | epoch_name
  counted    | counted_name
  in_parts   | name_in_parts
  huge       | huge_name
}

fn numbered_name(age: Int) -> Text { "a.log.{age}" }
fn dated_name(age: Int) -> Text { "a-2027-01-01-{23 - age}.log" }
fn infix_name(age: Int) -> Text { "a.{age}.log.gz" }
fn padded_name(age: Int) -> Text { "a.log.{age.zero_pad(3)}" }
fn epoch_name(age: Int) -> Text { "a-{1_803_891_600 - 3600 * age}.log" }
fn counted_name(age: Int) -> Text { "a-{12 - age}.log{if age > 1 { ".bz2" } else { "" }}" }
fn name_in_parts(age: Int) -> Text { "a-{(23 - age) / 3}-{(23 - age) % 3}.log" }
fn huge_name(age: Int) -> Text { "a-{"9".repeat(30)}{9 - age}.log" }

type Few = Int where 0 <= it <= 4

// The oldest is first, and each one's inode is its age.
fn hourly_logs(naming: Naming, rotated: Few) -> List<LogFile> {
  name_of = naming.of
  List.filled_by(rotated + 1, at => {
    age = rotated - at
    log(if age == 0 { "a.log" } else { name_of(age) }, age, 100, 1h * age)
  })
}

test "a reader in the live log has passed the others, however they're numbered" (
  naming: Naming,
  rotated: Few,
) {
  logs = hourly_logs(naming, rotated)
  expect passed_names([0], logs) == logs[..rotated].map(file => file.name).join(" ")
}

test "a file that isn't a log takes its reader beyond nothing, however the logs are numbered" (
  naming: Naming,
  rotated: Few,
  size: Few,
  age: Few,
  is_removed: Bool,
  trusts_names: Bool,
) {
  other = log(each("importer.lock", "a.pos", "#4711"), 99, size, 1h * age - 30m)
  logs = hourly_logs(naming, rotated) + if is_removed { [] } else { [other] }
  history = generations.order(logs, if trusts_names { :names } else { none })
  opened = if is_removed { removed_log(other, size) } else { open_log(99, size) }
  reader = position.locate(history, [opened])
  expect not find(history.generations, [reader]).has(true)
  expect reader is :known(place, _) and not place.is_sure
}

type Several = Int where 3 <= it <= 4

// The reader's own log may have been removed, and the live one may be missing.
test "a late write to any one log gets no unread log passed, however the logs are numbered" (
  naming: Naming,
  rotated: Several,
  current: Few,
  written: Few,
  age: Few,
  trusts_names: Bool,
) {
  var logs = hourly_logs(naming, rotated)
  if each(true, false) { _ = logs.pop() }
  logs[written % logs.size].modified += 1h * age + each(0m, 30m)

  at = current % logs.size
  already_read = logs[..at].map(file => file.id)
  opened = if each(true, false) {
    removed_log(logs.remove(at), 0)
  } else {
    open_log(logs[at].id.inode, 0)
  }

  history = generations.order(logs, if trusts_names { :names } else { none })
  for place, is_passed in find(history.generations, [position.locate(history, [opened])]) {
    expect not is_passed or already_read.has(history.generations[place].file.id)
  }
}
