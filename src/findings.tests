import ./files { LogFile }
import ./generations { Trust }
import ./position { OpenLog }
import ./proc { Process }
import ./samples { log, open_log, removed_log, start }

fn look_at(logs: [LogFile], open_logs: [OpenLog], trust: Trust?, time: Duration) -> Look {
  history = generations.order(logs, trust)
  process = Process { name: "importer", started: 1 }
  reader = Reader { pid: 1, process, position: position.locate(history, open_logs), seen_at: time }
  Look { history, readers: [reader], ended_at: time }
}

// The reader has these logs open at the first look. By the second, it may have closed them.
fn passed_names(
  logs: [LogFile],
  opened: [OpenLog],
  closes: Bool,
  trust: Trust? = none,
) -> List<Text> {
  past = Past { looks: [look_at(logs, opened, trust, 0s)], window: 30m }
  second = look_at(logs, if closes { [] } else { opened }, trust, 5s)
  found = of(past, second, Schedule { period: 1h, keep: none, max_age: none }, start, [])

  var listed = List<Text>()
  for at, each in found.generations {
    if found.is_passed[at] { listed.push(each.file.name) }
  }

  listed
}

type Age = Int where 0 <= it <= 4

// The log may have been rotated since it was compressed, and it and its copy may have any times.
// The reader may have a later log open too.
test "the copy of a log that a reader hasn't finished is never passed, then or later" (
  age: Age,
  old_age: Age,
  hours: (Age, Age),
  later: Age?,
  closes: Bool,
  trust: Trust?,
) {
  if age == 0 { return }
  suffix = each("", ".log")
  var logs = List.filled_by(5, at => {
    log(if at == 0 { "a{suffix}" } else { "a.{at}{suffix}" }, at, 100, 1h * at)
  })

  name = "{logs[age].name}.gz"
  original = log(logs[min(old_age, age)].name, 9, 200, 1h * hours.0 + each(0m, 30m))
  logs[age] = log(name, age, 10, each(1h * age, 1h * hours.1))

  var opened: List<OpenLog> = [removed_log(original, 1)]
  if later is some(other) and other < age { opened.push(open_log(other, 0)) }
  expect not passed_names(logs, opened, closes, trust).has(name)
}

test "only compressed logs are held back, and only while a removed log has no recognized copy" {
  logs = [
    log("a.4.gz", 4, 9, 4h),
    log("a.3", 3, 9, 3h),
    log("a.2.gz", 2, 9, 2h),
    log("a.1", 1, 9, 1h),
    log("a", 0, 9, 0s),
  ]
  (copied, uncopied) = (log("a.1", 8, 50, 2h), log("a.1", 8, 50, 90m))
  (opened, expected) = each(
    ([removed_log(copied, 1)][..], "a.4.gz a.3"),
    ([removed_log(uncopied, 1)][..], "a.3"),
    ([removed_log(uncopied, 50)][..], "a.3"),
    ([removed_log(uncopied, 50), open_log(1, 0)][..], "a.4.gz a.3 a.2.gz"),
  )
  expect passed_names(logs, opened, each(false, true)).join(" ") == expected
}
