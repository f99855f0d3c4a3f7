// These tests run the real main on a simulated machine.
import sim
import server/scenarios { CommandResult, main_host, run_command, write_file }
import ./machine {
  line_of, move_reader, name_after, rename, rotate, run_briefly, run_during, seek, start_process,
  start_reader, with_large_logs, with_machine, with_position_logs, write_log,
}

test "the report lists the generations and each reader's backlog" with scenarios {
  with_machine(() => {
    write_log(".hidden", 1, 1h)
    write_log("archive/a.4", 1, 4h)
    start_reader(11, "a.2", 100)
    start_reader(12, "a", 4)
    expect run_command("logs 11 12 11") == CommandResult {
      stdout: """
        GENERATION  BYTES  LAST WRITTEN          STATUS
        a.3          1000  2027-03-01T06:30:00Z  passed
        a.2           200  2027-03-01T07:30:00Z
        a.1            30  2027-03-01T08:30:00Z
        a               4  2027-03-01T09:00:00Z

        PID  NAME      FILE  OFFSET  BACKLOG  BYTES/S  STATUS
        11   importer  a.2      100      134        0  not gaining: it read nothing
        12   importer  a          4        0        0  caught up

        Passed by every reader: 1 generation, 1,000 bytes.
        Retention wasn't checked. Give --keep or --max-age.

        """,
    }
  })
}

test "a reader that can't be placed has an unknown position, and says why" with scenarios {
  with_machine(() => {
    start_process(11)
    start_reader(12, "a", 4)
    seek(12, 4, flags: "0102001")
    start_reader(13, "a", 4)
    main_host().edit_disk(disk => { disk.denied = ["/proc/13/fd"] })
    start_reader(14, "a", 4)
    write_file("/proc/14/fdinfo/3", "nonsense")

    result = run_command("logs 11 12 13 14 15")
    expect result.exit_code == 3
    expect line_of(result, "11") == "11 importer ? ? ? ? position unknown: it has no log open"
    expect line_of(result, "12") == "12 importer ? ? ? ? position unknown: it has no log open"
    expect line_of(result, "13")
      == "13 ? ? ? ? ? position unknown: only its own user or root may look at it"
    expect line_of(result, "14")
      == "14 ? ? ? ? ? position unknown: its descriptors couldn't be read"
    expect line_of(result, "15") == "15 ? ? ? ? ? position unknown: there's no such process"
  })
}

test "one reader that wasn't seen keeps every generation from being passed" with scenarios {
  with_machine(() => {
    start_reader(11, "a", 4)
    start_process(12)
    expect run_command("logs 11").stdout.count("  passed\n") == 3

    report = run_command("logs 11 {each(12, 13)}").stdout
    expect report.count("  passed\n") == 0 and report.contains("Nothing is listed as passed")
  })
}

type Few = Int where 0 <= it <= 5
type Sizes = List<Few> where 1 <= it.size <= 5

// Each reader has chosen a generation and an offset, or has no log open.
type Readers = List<(Few, Few)?> where 1 <= it.size <= 3

test "the printed backlogs and passed logs match a plain model, across a rotation" (
  sizes: Sizes,
  readers: Readers,
  rotates: Bool,
) with scenarios {
  scenarios.run(main, autostart: false, () => {
    live = sizes.size - 1
    for at, size in sizes { write_log(name_after(live - at), size, 1h * (live - at)) }

    spots = readers.map(reader => {
      reader.map(
        ((chosen, offset)) => (chosen % sizes.size, min(offset, sizes[chosen % sizes.size]))
      )
    })

    for pid, spot in spots {
      if spot is some((at, offset)) {
        start_reader(11 + pid, name_after(live - at), offset)
      } else {
        start_process(11 + pid)
      }
    }

    pids = List.filled_by(spots.size, pid => "{11 + pid}").join(" ")
    result = run_during("logs {pids}", () => if rotates { rotate(sizes.size) })

    // With no rotated name there's no series, and then an empty file's place is in doubt.
    is_doubted = sizes == [0] and not rotates
    expect result.exit_code == if spots.has(none) or is_doubted { 3 } else { 0 }

    newest = live + Int(rotates)
    for pid, spot in spots {
      cells = if spot is some((at, offset)) {
        backlog = sizes[at..].sum(size => Int(size)) - offset
        status = if backlog == 0 { "caught up" } else { "not gaining: it read nothing" }
        "{name_after(newest - at)} {offset} {backlog} 0 {status}"
      } else {
        "? ? ? ? position unknown: it has no log open"
      }

      expect line_of(result, "{11 + pid}") == "{11 + pid} importer {cells}"
    }

    for at in 0..=newest {
      is_passed = spots.all(spot => spot is some((current, _)) and at < current)
      ending = if is_doubted {
        "its time says little"
      } else if is_passed {
        "Z passed"
      } else {
        "Z"
      }

      expect line_of(result, name_after(newest - at)).ends_with(ending)
    }
  })
}

test "a rotated log that's still being written isn't passed" with scenarios {
  with_large_logs(3, () => {
    write_log("a", 0, 1m)
    start_reader(11, "a", 0)
    result = run_during("logs 11", () => write_log("a.1", 100_028, -1s))
    expect line_of(result, "a.1").ends_with("Z still being written")
    expect line_of(result, "11") == "11 importer a 0 0 0 caught up"
    expect line_of(result, "Passed") == "Passed by every reader: 2 generations, 200,000 bytes."
    expect result.exit_code == 3
  })
}

test "a log that grew before its rotation is passed" with scenarios {
  with_large_logs(3, () => {
    start_reader(11, "a", 0)
    result = run_during("logs 11", () => {
      write_log("a", 50_028, -1s)
      rotate(4)
      move_reader(11, "a", 0)
    })

    expect line_of(result, "Passed") == "Passed by every reader: 4 generations, 350,028 bytes."
    expect result.exit_code == 0
  })
}

test "a warning outranks a log that's still being written" with scenarios {
  with_machine(() => {
    start_reader(11, "a.1", 0)
    result = run_during("logs 11 --keep 3", () => write_log("a.3", 1001, 150m))
    expect line_of(result, "a.3").ends_with("Z still being written") and result.exit_code == 1
  })
}

test "the newest dated log is the live one, if no log has the plain name" with scenarios {
  scenarios.run(main, autostart: false, () => {
    write_log("a-2027030108", 30, 1m)
    start_reader(11, "a-2027030108", 0)
    result = run_during("logs 11", () => {
      write_log("a-2027030108", 58, 0s)
      write_log("a-2027030109", 4, -1s)
      move_reader(11, "a-2027030109", 0)
    })

    expect line_of(result, "a-2027030108").ends_with("Z passed") and result.exit_code == 0
  })
}

test "a rotated log isn't taken for the live one because it was written last" with scenarios {
  scenarios.run(main, autostart: false, () => {
    (rotated, live) = each(("a.1.log", "a.log"), ("a-1803884400.log", "a-1803888000.log"))
    write_log(live, 0, 2m)
    write_log(rotated, 30, 1m)
    start_reader(11, live, 0)
    result = run_during("logs 11 {each("", "--trust times --match a*")}", () => {
      write_log(rotated, 58, 0s)
      write_log(live, 4, -1s)
    })

    expect line_of(result, rotated).ends_with("Z still being written") and result.exit_code == 3
  })
}

// At the first look, the live log may have yet to be made again after a rotation.
test "whichever log grows, it's only passed if it was the live one" (
  grown: Few,
  current: Few,
  has_live: Bool,
  rotates: Bool,
) with scenarios {
  with_machine(() => {
    if not has_live { rename("logs/a", "gone") }
    grown_number = if has_live { grown % 4 } else { 1 + grown % 3 }
    shift = Int(has_live and rotates)
    reader_number = current % 4
    start_reader(11, "a.3", 0)
    result = run_during("logs 11", () => {
      write_log(name_after(grown_number), 2000, 1h * grown_number - 30m)
      if not has_live { write_log("a", 0, -1s) } else if rotates { rotate(4) }
      move_reader(11, name_after(reader_number), 0)
    })

    for number in 0..=3 + shift {
      ending = if number <= reader_number {
        "Z"
      } else if grown_number > 0 and number == grown_number + shift {
        "Z still being written"
      } else {
        "Z passed"
      }

      expect line_of(result, name_after(number)).ends_with(ending)
    }

    expect result.exit_code == if result.stdout.contains("still being written") { 3 } else { 0 }
  })
}

test "--trust settles an order that's in doubt" with scenarios {
  with_machine(() => {
    write_log("a.3", 1000, 1m)
    start_reader(11, "a.1", 0)
    doubted = run_command("logs 11")
    expect doubted.exit_code == 3
    expect line_of(doubted, "a.3").ends_with("Z place in doubt: names and times disagree")
    expect line_of(doubted, "Nothing").ends_with("11 is in a file whose place is in doubt.")
    expect line_of(run_command("logs 11 --trust names"), "a.3").ends_with("Z passed")
    expect line_of(run_command("logs 11 --trust times --match a*"), "a.3").ends_with("Z")
  })
}

test "a reader with only its lock file open hasn't passed a log that has no series" with scenarios {
  scenarios.run(main, autostart: false, () => {
    write_log(each("a.log", "a-1803884400.log"), 1000, 10m)
    write_log("importer.lock", 5, 0s)
    start_reader(11, "importer.lock", 5)
    result = run_command("logs 11")
    expect result.stdout.count("  passed\n") == 0 and result.exit_code == 3
  })
}

test "--trust times is refused without --match, before anything is measured" with scenarios {
  with_machine(() => {
    write_log("importer.lock", 5, 0s)
    start_reader(11, "importer.lock", 5)
    began = Clock.now()
    result =
      run_command("{each("--interval 1ms", "--interval 1h --keep 24")} --trust times logs 11")
    expect result.exit_code == 2 and result.stdout == "" and result.stderr.contains("--match")
    expect Clock.now() - began < 1h

    matched = run_command("--trust times --match a* logs 11")
    expect matched.stdout.count("  passed\n") == 0 and matched.exit_code == 3
  })
}

test "any pattern will do for --trust times, and --trust names needs none" with scenarios {
  scenarios.run(main, autostart: false, () => {
    write_log(".keep", 0, 0s)
    expect run_command(
      "--interval 1ms {each("--trust times --match *", "--trust names")} logs 4194304"
    ) == CommandResult { exit_code: 2, stderr: "behind: found no logs in logs\n" }
  })
}

test "a late write to a.1.log doesn't make a.log passed" with scenarios {
  scenarios.run(main, autostart: false, () => {
    write_log("a.log", 30, 1m)
    write_log("a.1.log", 200, 0s)
    start_reader(11, "a.1.log", 200)
    result = run_command("logs 11")
    expect result.stdout.count("  passed\n") == 0 and result.exit_code == 3
  })
}

test "--trust names doesn't go by times when the names give no order" with scenarios {
  scenarios.run(main, autostart: false, () => {
    write_log("a.001", 1000, 0s)
    write_log("a.002", 200, 1h)
    start_reader(11, "a.001", 0)
    result = run_command("logs 11 --trust names")
    expect result.stdout.count("  passed\n") == 0 and result.exit_code == 3
  })
}

test "a reader gains if it reads faster than the log grows" with scenarios {
  sim.set_max_delay(0ms)  // The speeds depend on exact times.
  with_machine(() => {
    for pid in 11..=13 { start_reader(pid, "a.3", 0) }
    result = run_during("logs 11 12 13 --interval 10s", () => {
      write_log("a", 304, 0s)
      seek(11, 800)
      seek(12, 300)
      seek(13, 100)
    })

    expect result.exit_code == 0
    expect line_of(result, "11") == "11 importer a.3 800 734 80 gaining 50 bytes/s"
    expect line_of(result, "12") == "12 importer a.3 300 1234 30 not gaining: it only keeps pace"
    expect line_of(result, "13") == "13 importer a.3 100 1434 10 losing 20 bytes/s"
  })
}

test "a reader that retention will overtake gets a warning" with scenarios {
  sim.set_max_delay(0ms)
  with_machine(() => {
    for pid in 11..=13 { start_reader(pid, "a.3", 0) }
    result = run_during("logs 11 12 13 14 --interval 10m --keep 3", () => {
      seek(11, 900)
      seek(12, 100)
    })

    expect result.exit_code == 1
    expect result.stdout == """
      GENERATION  BYTES  LAST WRITTEN          STATUS
      a.3          1000  2027-03-01T06:30:00Z
      a.2           200  2027-03-01T07:30:00Z  at risk for 12, 13
      a.1            30  2027-03-01T08:30:00Z  at risk for 13
      a               4  2027-03-01T09:00:00Z  at risk for 13

      PID  NAME      FILE  OFFSET  BACKLOG  BYTES/S  STATUS
      11   importer  a.3      900      334     1.50  gaining 1.50 bytes/s
      12   importer  a.3      100     1134     0.17  gaining 0.17 bytes/s
      13   importer  a.3        0     1234        0  not gaining: it read nothing
      14   ?         ?          ?        ?        ?  position unknown: there's no such process

      Nothing is listed as passed, since the position of 14 is unknown.
      WARNING: 12 is set to miss 1 generation. a.2 goes in 80 min, and the reader needs 90 min to get there.
      WARNING: 13 is set to miss 3 generations. a.2 goes in 80 min, and the reader isn't reading.
      Retention couldn't be checked for 14.

      """
  })
}

test "the warning depends on the schedule" with scenarios {
  with_machine(() => {
    (schedule, exit_code) = each(
      ("--keep 4", 0),
      ("--keep 4 --rotate-every 30m", 1),
      ("--max-age 4h", 0),
      ("--max-age 3h", 1),
      ("--max-age 3h --keep 99", 1),
      ("--keep 9223372036854775807", 0),
    )
    start_reader(11, "a.3", 0)
    result = run_during("logs 11 --interval 10m {schedule}", () => seek(11, 100))
    expect result.exit_code == exit_code and result.stdout.contains("WARNING") == (exit_code == 1)
  })
}

test "touching an old log doesn't hide a warning about another" with scenarios {
  with_machine(() => {
    write_log("a.4", 600, 210m)
    write_log("a.2", 200, each(90m, 0s))
    start_reader(11, "a.4", 0)
    result = run_during("logs 11 --interval 1m --keep 3", () => seek(11, 15))
    expect line_of(result, "a.3").ends_with("at risk for 11") and result.exit_code == 1
  })
}

test "nor does a late write to the newest rotated log" with scenarios {
  with_position_logs(() => {
    (size, age) = each((100_000, 30m), (100_010, 0s), (100_000, 0s))
    write_log("pos.log.1", Size(size), age)
    start_reader(11, "pos.log.4", 20_000)
    result = run_briefly("--keep 4 logs 11", () => seek(11, 20_022))
    expect result.stdout.contains("11 is set to miss 2 generations. pos.log.1 goes in 3.5 h,")
    expect result.exit_code == 1
  })
}

// The names of the generations, in the order that they're printed.
fn order_of(result: CommandResult) -> Text {
  rows = result.stdout.cut_text("\n\n").0.lines()
  rows[1..].map(row => "{row.cut(' ').0}").join(" ")
}

test "touching an old log changes no backlog, and nor does the next rotation" with scenarios {
  with_large_logs(3, () => {
    write_log("a.3", 100_000, 0s)
    start_reader(11, "a", 10)
    start_reader(12, "a.3", 10)
    before = run_command("logs 11 12")
    expect order_of(before) == "a.3 a.2 a.1 a"
    expect before.stdout.count("place in doubt: names and times disagree") == 3
    expect line_of(before, "11").starts_with("11 importer a 10 49990 ")
    expect line_of(before, "12").starts_with("12 importer a.3 10 349990 ")
    expect before.stdout.count("  passed\n") == 0 and before.exit_code == 3

    rotate(4)
    after = run_command("logs 11 12")
    expect line_of(after, "11").starts_with("11 importer a.1 10 49990 ")
    expect line_of(after, "12").starts_with("12 importer a.4 10 349990 ")
    expect after.exit_code == 3
  })
}

test "touching a large log doesn't hide a warning about the next" with scenarios {
  sim.set_max_delay(0ms)
  with_large_logs(4, () => {
    write_log("a.3", 11_000_000, each(150m, 0s))
    start_reader(11, "a.4", 0)
    result = run_during("logs 11 --keep 4", () => seek(11, 5000))
    expect result.exit_code == 1
      and result.stdout.ends_with(
        "\nWARNING: 11 is set to miss 1 generation. a.2 goes in 2.5 h, and the reader needs 3.1 h to get there.\n"
      )
  })
}

// a.3 had 11,000,000 bytes before it was compressed.
fn with_compressed_log(scene: fn()) {
  sim.set_max_delay(0ms)
  with_large_logs(4, () => {
    rename("logs/a.3", "logs/a.3.gz")
    write_log("a.3.gz", 11_000, 150m)
    scene()
  })
}

test "a reader that has a compressed log ahead isn't said to be in time" with scenarios {
  with_compressed_log(() => {
    start_reader(11, "a.4", 0)
    result = run_during("logs 11 {each("--keep 4", "--max-age 9h")}", () => seek(11, 5000))
    expect result.stdout.ends_with(
      " size.\nRetention couldn't be checked for 11, since a compressed generation is ahead of it.\n"
    )
    expect result.exit_code == 3
  })
}

test "a compressed log changes nothing for a reader that's warned, past it or unchecked"
    with scenarios {
  with_compressed_log(() => {
    (name, offset, schedule, line, exit_code) = each(
      ("a.4", 10, "--keep 4", "WARNING: 11 is set to miss 4 generations. a.3.gz goes in 90 min", 1),
      ("a.2", 5010, "--keep 4", "At these speeds, every reader reaches", 0),
      ("a.4", 0, "--keep 4", "Retention couldn't be checked for 11.", 3),
      ("a.4", 5010, "", "Retention wasn't checked.", 0),
    )
    start_reader(11, name, 10)
    result = run_during("logs 11 {schedule}", () => seek(11, offset))
    expect (result.stdout.lines().last() else "").starts_with(line)
    expect result.exit_code == exit_code
  })
}

type Suffix = gz | xz | zst

// A reader that moves is quick enough for any log. One that doesn't is warned, unless it's in the
// live log.
test "the all-clear is only given if no reader has a compressed log ahead" (
  suffixes: [Suffix?; 3],
  readers: [(Few, Bool); 2],
) with scenarios {
  scenarios.run(main, autostart: false, () => {
    var logs: List<Text> = ["a"]
    for at, suffix in suffixes {
      logs.push(if suffix is some(kind) { "a.{at + 1}.{kind.name}" } else { "a.{at + 1}" })
    }

    for number, name in logs { write_log(name, 100, 1h * number) }
    for at, (chosen, _) in readers { start_reader(11 + at, logs[chosen % 4], 0) }
    result = run_during("logs 11 12 --keep 9", () => {
      for at, (_, moves) in readers { seek(11 + at, 50 * Int(moves)) }
    })

    var is_any_warned = false, is_any_unchecked = false
    for at, (chosen, moves) in readers {
      number = chosen % 4
      is_warned = number > 0 and not moves
      is_unchecked = moves and suffixes[..max(number - 1, 0)].any(suffix => suffix is not none)
      expect result.stdout.contains("WARNING: {11 + at} ") == is_warned
      expect result.stdout.contains("for {11 + at}, since a compressed generation") == is_unchecked
      is_any_warned = is_any_warned or is_warned
      is_any_unchecked = is_any_unchecked or is_unchecked
    }

    expect result.exit_code == if is_any_warned { 1 } else if is_any_unchecked { 3 } else { 0 }
    expect result.stdout.contains("every reader reaches") == (result.exit_code == 0)
  })
}

test "a reader whose speed is unknown isn't said to be safe from retention" with scenarios {
  with_machine(() => {
    start_reader(11, "a.3", 500)
    result = run_during("logs 11 --keep 3", () => seek(11, 100))
    expect result.exit_code == 3
    expect line_of(result, "11") == "11 importer a.3 100 1134 ? speed unknown: it moved backward"
    expect result.stdout.ends_with("\nRetention couldn't be checked for 11.\n")
  })
}

test "a failure of any one file operation is reported" with scenarios {
  with_machine(() => {
    start_reader(11, "a.2", 100)
    for call in 0..1000 {
      main_host().edit_disk(disk => { disk.failing_calls = [call] })
      result = run_command("logs 11")
      row = line_of(result, "11")
      if not main_host().edit_disk(disk => disk.failing_calls.is_empty()) {
        // The run ended before that call, so every one has had its turn.
        expect result.exit_code == 0 and row.starts_with("11 importer a.2 100 134 0 ")
        return
      }

      if result.exit_code == 2 {
        expect result.stdout == "" and result.stderr.starts_with("behind: ")
      } else {
        expect result.exit_code == 3 and row.contains("unknown")
      }
    }

    panic("a run makes far fewer calls")
  })
}

test "a process that takes a reader's number isn't that reader" with scenarios {
  with_machine(() => {
    if each(true, false) { start_process(11, started: 0) }
    result = run_during("logs 11", () => start_reader(11, "a", 4))
    expect result.exit_code == 3 and result.stdout.count("  passed\n") == 0
    expect line_of(result, "11").ends_with("position unknown: another process has taken its number")
  })
}

test "nor is it if the reader's descriptors couldn't be read at the first look" with scenarios {
  with_machine(() => {
    start_process(11, started: 0)
    denied = each("/proc/11/fd", "/proc/11/stat")
    main_host().edit_disk(disk => { disk.denied = [denied] })
    result = run_during("logs 11", () => {
      main_host().edit_disk(disk => { disk.denied = [] })
      start_reader(11, "a", 4)
    })

    expect result.exit_code == 3 and result.stdout.count("  passed\n") == 0
    expect line_of(result, "11").ends_with("so another process may have taken its number")
  })
}

test "--match leaves other files out" with scenarios {
  with_machine(() => {
    write_log("notes", 5000, 1m)
    start_reader(11, "a.1", 0)
    expect line_of(run_command("logs 11"), "11").starts_with("11 importer a.1 0 5034")
    expect line_of(run_command("logs 11 --match a*"), "11").starts_with("11 importer a.1 0 34")
  })
}

test "a folder that's missing or has no logs is an error" with scenarios {
  with_machine(() => {
    expect run_command("nowhere 11")
      == CommandResult { exit_code: 2, stderr: "behind: \"nowhere\": no such file or folder\n" }
    expect run_command("logs 11 --match b*")
      == CommandResult { exit_code: 2, stderr: "behind: found no logs in logs\n" }
  })
}

test "a wrong command line is refused" with scenarios {
  with_machine(() => {
    result = run_command(
      each(
        "logs",
        "logs 0",
        "logs self",
        "logs 11 --keep=-1",
        "logs 11 --max-age 0s",
        "logs 11 --interval 0s",
        "logs 11 --trust luck",
      )
    )
    expect result.exit_code == 2 and result.stdout == ""
  })
}
