// These tests run the real main on a simulated machine.
import file_details
import system
import server/scenarios {
  CommandResult, main_host, read_file_bytes, run_command, start_command, wait, write_file,
}
import ./machine {
  close_log, expect_refusal, line_of, rename, run_at, start_reader, with_machine,
  with_position_logs, write_log,
}

test "the history is created if it's missing, and only if it's asked for" with scenarios {
  with_machine(() => {
    start_reader(11, "a", 4)
    before = machine.files()
    expect run_command("logs 11").exit_code == 0 and machine.files() == before

    for _ in 0..2 {
      expect run_command("--history seen logs 11").exit_code == 0
      var after = machine.files()
      expect after.swap_remove("seen") is not none and after == before
    }
  })
}

test "a history in the log folder is refused, by whatever path" with scenarios {
  with_machine(() => {
    write_file("state/.keep", "")
    link("to_new", "logs/new")
    link("state/to_log", "/here/logs/a.1")
    link("state/to_archive", "../logs/archive")
    link("logs/.to_state", "../state/linked")
    link("state/through", "../logs/.to_state")
    write_log("archive/a.4", 1, 4h)
    start_reader(11, "a.2", 0)
    options = each(
      "--history logs/a",
      "--history logs/new",
      "--match a* --history state/../logs/.history",
      "--history state/to_archive/../new",
      "--history to_new",
      "--history state/to_log",
      "--history logs/.to_state",
      "--history state/linked",
      "--history state/through",
      "--history /proc/11/fd/3",
    )
    expect_refusal(options, "outside the log folder")
  })
}

test "a history may be below the log folder, or behind a link" with scenarios {
  with_machine(() => {
    write_log("state/.keep", 0, 0s)
    link("seen", "logs/state/seen")
    link("logs/.loop", ".loop")
    start_reader(11, "a", 4)
    expect run_command("--history {each("logs/state/seen", "seen")} logs 11").exit_code == 0
    expect read_file_bytes("logs/state/seen") is not none
  })
}

fn link(name: Path, target: Str) {
  main_host().edit_disk(disk => {
    with Fs, Disk, FileInfo, FileControl = edit disk {
      file_details.make_symlink(system.any_path(target), name) catch e { panic("{e}") }
    }
  })
}

test "a file that isn't a history is refused by name" with scenarios {
  with_machine(() => {
    write_file("state/trucks.csv", each("17,52.52,13.40\n", "", "behind", "behind history\n"))
    expect_refusal("--history state/trucks.csv", "state/trucks.csv")
    expect_refusal("--history state", "state")
  })
}

test "a folder is refused by name, and called a folder unless it's in the log folder"
    with scenarios {
  with_machine(() => {
    for file in ["state/.keep", "state/trucks/notes.txt", "logs/old/.keep"] { write_file(file, "") }
    (options, name) = each(
      ("--history state", "state"),
      ("--history state/trucks", "state/trucks"),
      ("--keep 24 --history state/trucks/ --name importer", "state/trucks"),
    )
    expect_refusal(options, each(name, "is a folder"))
    expect_refusal("--history logs/old", "outside the log folder")
  })
}

test "a history that can't be read is refused by name" with scenarios {
  with_machine(() => {
    _ = run_command("--history seen logs 11")
    main_host().edit_disk(disk => { disk.denied = ["seen"] })
    expect_refusal("--history seen", "seen")
  })
}

test "a damaged history is refused by name" (place: u16, change: u8) with scenarios {
  with_machine(() => {
    start_reader(11, "a.1", 0)
    _ = run_command("--history seen logs 11")
    var saved = read_file_bytes("seen") else panic("it was saved")
    at = Int(place) % saved.size
    if change == 0 { saved.truncate(at) } else { saved[at] ^= change }
    write_file("seen", saved)
    expect_refusal("--history seen", "seen")
  })
}

test "a history that was made for something else is refused, and says what" with scenarios {
  with_machine(() => {
    write_log("old/a", 1, 0s)
    (made_for, difference) = each(
      ("logs/old", "folder (/here/logs/old)"),
      ("logs --match a*", "--match (a*)"),
      ("logs --trust names", "--trust (names)"),
      ("logs --match a* --trust times", "--match (a*), and another --trust (times)"),
    )
    _ = run_command("--history seen {made_for} 11")
    expect_refusal("--history seen", "behind: seen was made for another {difference}\n")
  })
}

test "a history fits its folder by any path, and whatever the other options are" with scenarios {
  with_machine(() => {
    start_reader(11, "a", 4)
    _ = run_command("--history seen logs 12")
    expect run_command("--history seen --match * --keep 9 /here/logs/../logs/ 11").exit_code == 0
  })
}

test "if saving fails, the report is still printed, and exit 0 becomes 3" with scenarios {
  with_machine(() => {
    start_reader(11, "a.2", 0)
    (schedule, exit_code) = each(("", 3), ("--keep 3", 1))
    result = run_command("--history nowhere/seen {schedule} logs 11")
    expect result.exit_code == exit_code and result.stdout.contains("Passed by every reader: 1 ")
    expect result.stderr
      == "behind: couldn't save the history: \"nowhere/seen\": no such file or folder\n"
  })
}

test "a file that takes the history's place during a run isn't overwritten" with scenarios {
  with_machine(() => {
    start_reader(11, "a", 4)
    result = machine.run_during("--history seen logs 11", () => write_file("seen", "notes"))
    expect result.exit_code == 3 and read_file_bytes("seen") == "notes".bytes
  })
}

test "a window has to be positive, and needs a history" with scenarios {
  with_machine(() => {
    expect_refusal("--window 10m", "--history")
    expect_refusal("--history seen --window={each("0s", "-1m")}", "--window")
  })
}

fn saved_size() -> Int { (read_file_bytes("seen") else panic("it was saved")).size }

test "the history stops growing, and lets go of readers that have ended" with scenarios {
  with_position_logs(() => {
    var sizes = List<Int>()
    for run in 1..=30 {
      pid = 100 + run
      start_reader(pid, "pos.log.2", 0)
      _ = run_at(2h + 10m * run, "{pid}")
      rename("/proc/{pid}", "ended{pid}")
      sizes.push(saved_size())
    }

    expect sizes[29] == sizes[9] and sizes[0] < sizes[9]
  })
}

test "runs that overlap each add what they saw" with scenarios {
  with_position_logs(() => {
    for pid in 11..=14 { start_reader(pid, "pos.log.2", 0) }
    runs = [(11, "9s"), (12, "1s"), (13, "1s"), (14, "4s")].map(((pid, interval)) => {
      start_command("--history seen --interval {interval} logs {pid}")
    })

    for run in runs { expect run.wait_for_exit(1m) == 0 }
    for pid in 11..=14 { close_log(pid) }
    expect run_at(5m, "11 12 13 14").stdout.count("last seen in pos.log.2") == 4
  })
}

test "a slow run doesn't bring back a sighting that a later one replaced" with scenarios {
  with_position_logs(() => {
    start_reader(11, "pos.log", 0)
    slow = start_command("--history seen --interval 1m logs 11")
    wait(1s)
    machine.move_reader(11, "pos.log.4", 0)
    _ = run_command("--history seen logs 11")
    close_log(11)
    expect slow.wait_for_exit(1h) == 3
    expect line_of(run_at(5m, "11"), "11").ends_with("last seen in pos.log.4, 5 min ago")
  })
}

test "a kill, a power cut or a failing disk leaves a history that can be used" with scenarios {
  with_position_logs(() => {
    start_reader(11, "pos.log.2", 0)
    if each(true, false) { _ = run_at(0m, "11") }
    simulate(() => { _ = run_command("--history seen logs 11") })

    // A power cut can undo the simulated reader's descriptor, so this takes a new one.
    start_reader(12, "pos.log.2", 0)
    result = run_command("--history seen logs 12")
    expect result.exit_code == 0 and result.stderr == ""
    expect machine.files().keys().filter(name => name.contains("seen")) == ["seen"]
  })
}
