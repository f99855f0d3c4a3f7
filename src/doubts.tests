// These tests run the real main on folders whose names and times don't tell the same story.
import sim
import server/scenarios { CommandResult, run_command }
import ./machine {
  close_log, line_of, move_reader, rename, run_briefly, seek, start_reader, with_position_logs,
  write_log,
}
import ./main

// The logs have 100,000 bytes each and are an hour apart. The last was written just now.
fn with_hourly_logs(names: [Str], scene: fn()) {
  sim.set_max_delay(0ms)
  scenarios.run(main.main, autostart: false, () => {
    for at, name in names { write_log(name, 100_000, 1h * (names.size - 1 - at)) }
    scene()
  })
}

test "a late write puts numbered logs in doubt, where their names form no series" with scenarios {
  listed = each(
    "pos-0001.log pos-0002.log pos-0003.log pos-0004.log pos-0005.log",
    "pos.4.log pos.3.log pos.2.log pos.1.log pos.log",
    "pos.log.1799323200 pos.log.1799326800 pos.log.1799330400 pos.log.1799334000 pos.log",
  )
  names = listed.words().list()
  with_hourly_logs(names, () => {
    start_reader(11, names[0], 20_000)
    before = run_briefly("--keep 4 logs 11", () => seek(11, 20_100))
    expect line_of(before, "11").starts_with("11 importer {names[0]} 20100 479900 ")
    expect not before.stdout.contains("in doubt") and before.exit_code == 0

    write_log(names[0], 100_100, -1s)
    write_log(names[4], 100_100, -2s)
    seek(11, 20_000)
    after = run_briefly("--keep 4 logs 11", () => seek(11, 20_100))
    expect after.stdout.count("Z  passed\n") == 0 and after.exit_code == 3
    expect after.stdout.count("place in doubt: names and times disagree") == 5
    expect line_of(after, "11").starts_with("11 importer {names[0]} 20100 180100 ")

    seek(11, 20_000)
    trusted = run_briefly("--keep 4 --trust times --match pos* logs 11", () => seek(11, 20_100))
    expect trusted.stdout.count("Z  passed\n") == 3 and trusted.exit_code == 0
  })
}

test "a plain name that the writer has abandoned isn't surely the newest" with scenarios {
  dated = ["pos-2027010712.log", "pos-2027010713.log", "pos-2027010714.log", "pos-2027010715.log"]
  with_hourly_logs(dated, () => {
    write_log("pos.log", 100_000, 270m)
    start_reader(11, "pos.log", 100_000)
    doubted = run_command("--interval 1s --keep 24 logs 11")
    expect doubted.stdout.count("Z  passed\n") == 0 and doubted.exit_code == 3
    expect line_of(doubted, "pos.log").ends_with("Z place in doubt: names and times disagree")
    expect doubted.stdout.count("place in doubt") == 1

    by_times = run_command("--interval 1s --keep 24 --trust times --match pos* logs 11")
    expect by_times.stdout.lines()[1].starts_with("pos.log ")
    expect line_of(by_times, "11").starts_with("11 importer pos.log 100000 400000 ")
    expect by_times.stdout.count("Z  passed\n") == 0 and not by_times.stdout.contains("in doubt")
    expect by_times.stdout.contains("11 is set to miss 4 generations") and by_times.exit_code == 1

    by_names = run_command("--interval 1s --keep 24 --trust names logs 11")
    expect by_names.stdout.count("Z  passed\n") == 4 and by_names.exit_code == 0
  })
}

test "nor is one that has been given to an old log" with scenarios {
  with_position_logs(() => {
    rename("logs/pos.log", "newest")
    rename("logs/pos.log.4", "logs/pos.log")
    rename("newest", "logs/pos.log.4")
    start_reader(11, "pos.log", 20_000)
    doubted = run_command("--interval 1s logs 11")
    expect line_of(doubted, "Nothing").ends_with("11 is in a file whose place is in doubt.")
    expect doubted.exit_code == 3

    by_times = run_command("--interval 1s --trust times --match pos* logs 11")
    expect line_of(by_times, "11").starts_with("11 importer pos.log 20000 430000 ")
    expect by_times.stdout.count("Z  passed\n") == 0
  })
}

fn expect_unknown_speed(result: CommandResult) {
  expect line_of(result, "11")
    .ends_with("? speed unknown: it left or crossed a file whose place is in doubt")
  expect result.stdout.ends_with("\nRetention couldn't be checked for 11.\n")
    and result.exit_code == 3
}

test "a stray file that a reader seems to cross doesn't count as read" with scenarios {
  with_position_logs(() => {
    write_log("error.log", 20_000, 3h)
    start_reader(11, "pos.log.4", 99_995)
    options = each("", "--match pos*")
    result = run_briefly("--keep 4 {options} logs 11", () => move_reader(11, "pos.log.3", 5))
    expect line_of(result, "11").starts_with("11 importer pos.log.3 5 349995 ")
    expect line_of(result, "pos.log.4").ends_with("Z passed")
    if options == "" {
      expect_unknown_speed(result)
    } else {
      expect result.stdout.contains("11 is set to miss 3 generations") and result.exit_code == 1
    }
  })
}

// The reader stands in pos.log.2, and also has an old stray open, which `close_log` closes.
fn with_stray_open(scene: fn()) {
  with_position_logs(() => {
    write_log("trucks.csv", 300, 48h)
    start_reader(11, "pos.log.2", 20_000)
    rename("/proc/11/fd/3", "/proc/11/fd/4")
    rename("/proc/11/fdinfo/3", "/proc/11/fdinfo/4")
    start_reader(11, "trucks.csv", 10)
    scene()
  })
}

test "nor does the way from one that it had open for a moment" with scenarios {
  with_stray_open(() => {
    expect_unknown_speed(run_briefly("--keep 4 logs 11", () => close_log(11)))
  })
}

test "if only an earlier run saw that, a later sighting is measured from" with scenarios {
  with_stray_open(() => {
    _ = run_command("--interval 1s --keep 4 --history seen logs 11")
    close_log(11)
    result = run_command("--interval 1s --keep 4 --history seen logs 11")
    expect line_of(result, "11")
      == "11 importer pos.log.2 20000 230000 0 1 s not gaining: it read nothing"
    expect result.stdout.contains("11 is set to miss 2 generations") and result.exit_code == 1
  })
}
