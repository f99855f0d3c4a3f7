import system { FakeDisk }
import unix { FakeProcess }
import ./samples { log }

const fields = "S 1 1 1 0 -1 4194304 143 0 1 0 0 0 0 0 20 0 1 0 33540 2990080 400\n"

fn stat(name: Str, has_ended: Bool = false) -> Stat {
  Stat { name: copy name.bytes, started: 33540, has_ended, threads: 1 }
}

test parse_stat {
  "12 (importer) {fields}"   => stat("importer")
  "12 (a) S 1 (b) {fields}"  => stat("a) S 1 (b")
  "12 (gone) Z{fields[1..]}" => stat("gone", has_ended: true)
  "12 (importer) S 1"        => none
  ""                         => none
}

// Each process is named p, and has this state and number of threads.
fn disk_with(processes: [(Int, Str, Int)]) -> FakeDisk {
  var disk = FakeDisk.new()
  disk.write_file("/proc/uptime", "1 1\n")
  for (pid, state, threads) in processes {
    disk.write_file("/proc/{pid}/stat", "{pid} (p) {state}{" 0".repeat(16)} {threads} 0 1 0\n")
  }

  disk
}

fn running(pids: [Pid]) -> List<Running> { pids.map(pid => Running { pid, name: ['p'] }) }

test "a census leaves out this process, and those whose threads have all ended" {
  disk =
    disk_with([(11, "S", 1), (12, "Z", 1), (13, "Z", 2), (14, "X", 0), (15, "T", 1), (16, "R", 3)])
  with Fs, Disk, FileInfo, FileControl = take disk {
    with unix.Process = FakeProcess { own_pid: 16 } {
      expect census() == Census { running: running([11, 13, 15]), is_complete: true }
    }
  }
}

test "a census is incomplete if a process's name can't be read" {
  var disk = disk_with([(11, "S", 1), (12, "S", 1)])
  if each(true, false) {
    disk.denied = ["/proc/11/stat"]
  } else {
    disk.write_file("/proc/11/stat", "")
  }

  with Fs, Disk, FileInfo, FileControl = take disk {
    with unix.Process = FakeProcess.new() {
      expect census() == Census { running: running([12]), is_complete: false }
    }
  }
}

test parse_info {
  "pos:\t5000000000\nflags:\t0100002\nmnt_id:\t32\n" => Info { offset: 5_000_000_000, flags: 0o100002 }
  "pos:\t-1\nflags:\t0\n"                            => none
  "pos:\t1\n"                                        => none
}

test is_reading {
  0o2100000  => true
  0o100002   => true
  0o102000   => true
  0o100001   => false
  0o102002   => false
  0o10000000 => false
}

// Whether a file that's outside the folder is taken for one of its rotated logs.
fn is_rotated(name: Str, listed: Str, pattern: Str) -> Bool {
  file = log(listed, 1, 0, 0s)
  Wanted(folder.Identity { id: file.id, path: "/logs" }, pattern, [file]).is_rotated_name(name)
}

test is_rotated {
  "a.log.9", "a.log", "*.log"                      => true
  "a.9.log", "a.log", "*"                          => true
  "a.log", "a.log", "*"                            => false
  "depot8.log.1", "depot7.log.1", "*"              => false
  "depot7-1799.log", "depot7-1800.log", "depot7-*" => true
  "depot8-1799.log", "depot7-1800.log", "depot7-*" => false
}
