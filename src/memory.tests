import ./files { LogFile }
import ./samples { four_logs, log, start }

fn subject() -> Subject { Subject { folder: "/logs", pattern: "*", trust: none } }
fn boot() -> Boot { Boot { id: "first", began: start - 10h, uptime: 10h } }

fn look_at(ended_at: Duration, logs: [LogFile] = four_logs()) -> Look {
  Look { history: generations.order(logs, none), readers: [], ended_at }
}

// Each run takes one look, at that time and with that window.
fn after_runs(runs: [(Duration, Span)]) -> Memory {
  var memory = Memory { subject: subject(), boot: boot() }
  for (time, window) in runs {
    memory.add([look_at(time)], window)
    memory.prune(window, Set())
  }

  memory
}

fn Memory.times(self) -> List<Duration> { @entries.map(entry => entry.look.ended_at) }

test "a look is kept for its own run's window, or for that of the run that's saving" {
  expect after_runs([(0m, 30m), (1m, 30m), (31m, 30m)]).times() == [1m, 31m]
  expect after_runs([(0m, 30m), (5m, 1m), (10m, 1m)]).times() == [0m, 5m, 10m]
  expect after_runs([(0m, 30m), (5m, 1m), (31m, 1m)]).times() == [31m]
  expect after_runs([(0m, 1m), (10m, 30m)]).times() == [0m, 10m]
}

test "looks are kept in order of time, whichever run saves first" {
  expect after_runs([(2m, 30m), (1m, 30m), (3m, 30m)]).times() == [1m, 2m, 3m]
}

type Few = Int where 0 <= it <= 2

test "what's saved reads back as it was" (folders: List<List<Few>>) {
  var memory = after_runs([])
  for at, sizes in folders {
    logs = List.filled_by(sizes.size, age => log("a.{age}", age, sizes[age], 1h * age))
    memory.add([look_at(1s * at, logs)], 30m)
  }

  expect decode(memory.encode(), subject(), boot()) == memory
}

test "after a reboot, looks keep their age by the wall clock, but none is in the future" {
  saved = after_runs([(9h + 50m, 30m), (10h, 30m)]).encode()
  later = Boot { id: "second", began: start + 5m, uptime: 1m }
  expect decode(saved, subject(), later).times() == [-15m, -5m]
  expect decode(saved, subject(), Boot { ..later, began: start - 1h }).times() == [1m, 1m]
  expect decode(saved, subject(), Boot { ..boot(), began: start }).times() == [9h + 50m, 10h]
}
