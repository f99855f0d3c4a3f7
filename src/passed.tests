import ./files { LogFile }
import ./samples { four_logs, log, open_log }

// Each reader is at the start of the file with its inode.
fn passed_names(inodes: [Int], logs: [LogFile] = four_logs()) -> Text {
  history = generations.order(logs, none)
  positions = inodes.map(inode => position.locate(history, [open_log(inode, 0)]))
  var listed = List<Text>()
  for at, is_passed in find(history.generations, positions) {
    if is_passed { listed.push(history.generations[at].file.name) }
  }

  listed.join(" ")
}

test "the slowest reader decides what's passed" {
  expect passed_names([4]) == "a.3 a.2 a.1"
  expect passed_names([4, 2, 3]) == "a.3"
  expect passed_names([4, 1]) == ""
}

test "nothing is passed without a position for every reader" {
  expect passed_names([4, 9]) == ""
  expect passed_names([]) == ""
}

test "a stray file is never passed, and holding one open passes nothing" {
  logs = four_logs() + [log("README", 5, 9, 900h), log("importer.lock", 6, 9, 0s)]
  expect passed_names([4], logs) == "a.3 a.2 a.1"
  expect passed_names([6], logs) == ""
}

test "a reader at the end of a generation hasn't passed it" {
  history = generations.order(four_logs(), none)
  expect find(history.generations, [position.locate(history, [open_log(2, 200)])])
    == [true, false, false, false]
}

test "touching an old log doesn't make later ones passed" {
  var logs = four_logs()
  logs[0] = log("a.3", 1, 1000, 1s)
  expect passed_names([each(1, 2, 3)], logs) == ""
}

test "a reader that hasn't finished a file in doubt passes nothing, whatever else it has open" {
  // This may well be the oldest generation, renamed and touched.
  history = generations.order(four_logs() + [log("kept", 5, 9, 1m)], none)
  (offset, count) = each((8, 0), (9, 2))
  reader = position.locate(history, [open_log(3, 0), open_log(5, offset)])
  expect find(history.generations, [reader]).count(is_passed => is_passed) == count
}
