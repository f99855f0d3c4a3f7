import ./samples { log }

// Lists the names in order, each with its doubt.
fn summary(logs: [LogFile], trust: Trust? = none) -> Text {
  order(logs, trust).generations
    .map(each => {
      if each.doubt is some(doubt) { "{each.file.name}:{doubt.name}" } else { each.file.name }
    })
    .join(" ")
}

test "numbers count backward and dates forward" {
  expect summary([log("a", 1, 5, 0s), log("a.10.gz", 2, 5, 3h), log("a.9", 3, 5, 2h)])
    == "a.10.gz a.9 a"
  expect summary([
    log("a.log", 1, 5, 0s),
    log("a-20270102.log", 2, 5, 0s),
    log("a-20270101.log", 3, 5, 0s),
  ]) == "a-20270101.log a-20270102.log a.log"
}

test "a late write to a rotated file doesn't make it the newest" {
  logs = [log("a", 1, 0, 1m), log("a.1", 2, 5, 0s)]
  expect summary(logs, each(none, :names, :times)) == "a.1 a"
}

test "the live name is in doubt once two of its logs have newer data" {
  logs = [log("a", 1, 5, 3h), log("a.2", 2, 5, 2h), log("a.1", 3, 5, 1h)]
  expect summary(logs) == "a.2 a.1 a:disputed"
  expect summary(logs, :names) == "a.2 a.1 a"
  expect summary(logs, :times) == "a a.2 a.1"
}

test "it isn't for an empty log, a tie, a second name or a stray, or if it's empty itself" {
  (size, other) = each(
    (5, log("a.2", 2, 0, 2h)),
    (5, log("a.2", 2, 5, 3h)),
    (5, log("a.2", 3, 5, 1h)),
    (5, log("notes", 2, 5, 2h)),
    (0, log("a.2", 2, 5, 2h)),
  )
  logs = [log("a", 1, size, 3h), other, log("a.1", 3, 5, 1h)]
  expect summary(logs, each(none, :times)).ends_with(" a")
}

test "an empty file casts no doubt on the one before it" {
  expect summary([log("a.1", 1, 0, 61m), log("a.2", 2, 5, 60m)]) == "a.2 a.1:disputed"
  expect summary([log("a.1", 1, 0, 60m), log("a.2", 2, 5, 60m)]) == "a.2 a.1"
}

test "names and times that disagree are in doubt until one is trusted" {
  logs = [log("a.4", 1, 5, 4h), log("a.3", 2, 5, 1m), log("a.2", 3, 5, 2h), log("a.1", 4, 5, 1h)]
  expect summary(logs) == "a.4 a.3:disputed a.2:disputed a.1:disputed"
  expect summary(logs, :names) == "a.4 a.3 a.2 a.1"
  expect summary(logs, :times) == "a.4 a.2 a.1 a.3"
}

test "a generation that was renamed by hand keeps its place" {
  logs = [log("a", 1, 5, 0s), log("a.1", 2, 5, 1h), log("a.3", 3, 5, 3h), log("kept", 4, 5, 2h)]
  expect summary(logs) == "a.3 kept:other_name a.1 a"
  expect summary(logs, :times) == "a.3 kept a.1 a"
}

test "another log's files are in doubt" {
  expect summary([log("a.1", 1, 5, 90m), log("b.1", 2, 5, 1h), log("b.2", 3, 5, 2h)])
    == "b.2 a.1:other_name b.1"
}

test "a file and its unfinished compressed copy are tied" {
  expect summary([log("a.2", 1, 5, 2h), log("a.2.gz", 2, 1, 0s)]) == "a.2:tie a.2.gz:tie"
}

test "names that say nothing are ordered by time" {
  logs = [log("w", 1, 5, 0s), log("x", 2, 0, 1m), log("y", 3, 5, 1h), log("z", 4, 5, 1h)]
  expect summary(logs, :times) == "y:tie z:tie x:empty w"
  expect summary(logs) == "y:no_order z:no_order x:no_order w:no_order"
}

test "names that differ only in their numbers are ordered by time, even beside an empty file" {
  older = [log("lock", 2, 0, 1m), log("w2", 3, 5, 1h), log("w3", 4, 5, 1h)]
  expect summary(older + [log("w4", 1, 5, 0s)]) == "w2:tie w3:tie lock:empty w4"
  expect summary(older + [log("w1", 1, 5, 0s)])
    == "w2:disputed w3:disputed lock:disputed w1:disputed"
}

// The logs have data, and were written in this order.
fn is_any_doubted(in_order: Str) -> Bool {
  listed = in_order.words().list()
  logs = List.filled_by(listed.size, at => log(listed[at], at, 5, 1h * (listed.size - at)))
  order(logs, none).generations.any(each => each.doubt is not none)
}

test is_any_doubted {
  "w1 w2 w10 w"       => false
  "w10 w2 w1 w"       => false
  "w2 w1 w10 w"       => true
  "w2 w2.gz w1"       => false
  "w1 w2 w2.gz w1.gz" => true
  "w1-9 w2-0 w2-1"    => false
  "w1 w2-1 w2"        => true
  "w7-1 w7-2 w7-3 w7" => false
  "w7-1 w7-2 w7 w7-3" => true
}

test "an empty file's number says nothing" {
  logs = [log("w1", 1, 5, 3h), log("w9", 2, 0, 2h), log("w2", 3, 5, 1h), log("w3", 4, 5, 0s)]
  expect summary(logs) == "w1 w9:empty w2 w3"
}

test "a file with two names counts once" {
  expect summary([log("a", 1, 5, 0s), log("a-20270101", 1, 5, 0s), log("current", 1, 5, 0s)])
    == "a-20270101"
}

table Name | text: Str {
  live     | "a"
  first    | "a.1"
  second   | "a.2"
  packed   | "a.2.gz"
  third    | "a.3"
  dated    | "a-20270101"
  stray    | "notes"
}

type Few = Int where 0 <= it <= 4

test "every file is listed once, and sure ones are in order of time" (
  drawn: List<(Name, Few, Few, Few)>,
  trust: Trust?,
) {
  var folder = Map<Text, LogFile>()
  for (name, inode, size, hours) in drawn {
    folder[name.text] = log(name.text, inode, size, 1h * hours)
  }

  ordered = order(folder.values(), trust).generations
  ids = Set.of(folder.values().map(file => file.id))
  expect ordered.size == ids.size and Set.of(ordered.map(each => each.file.id)) == ids

  sure = ordered.filter(each => each.doubt is none and each.file.size > 0 and not each.is_live)
  expect trust == :names or sure.map(each => each.file.modified).is_sorted()

  // Without --trust, a series has the order that trusting names gives it.
  by_names = order(folder.values(), :names).generations
  expect trust is not none or ordered.map(each => each.file) == by_names.map(each => each.file)
}
