// Reads what Linux says about a process under /proc. It never stops, traces or signals one.
import file_details
import io
import ./files { ByteCount, FileId }
import ./position { OpenLog }

pub type Pid = Int where 1 <= it <= 4_194_304, "has to be a process number"

// Process numbers are reused, so `started` tells one process from a later one with its number.
pub data Process { name: Text, started: Int }

pub data Malformed {}

pub fn identify(pid: Pid) -> Process {
  parse_stat(io.read("/proc/{pid}/stat").utf8_lossy()) else fail Malformed {}
}

// The name is in parentheses, and may itself have spaces and parentheses in it.
fn parse_stat(stat: Str) -> Process? {
  (_, after_pid) = stat.cut('(')
  (name, fields) = (try after_pid).cut_last(')')
  started = try (try fields).words().get(19)
  Process { name, started: try started.to_int() }
}

// Returns the process's descriptors that are reading one of these files.
pub fn open_logs(pid: Pid, logs: Set<FileId>) -> List<OpenLog> {
  io.list_names("/proc/{pid}/fd").filter_map(name => {
    read_descriptor(pid, name.to_int() else fail Malformed {}, logs)
  })
}

// Returns none for a descriptor that's closed or reused while it's being looked at, since the
// offset could then belong to another file.
fn read_descriptor(pid: Pid, number: Int, logs: Set<FileId>) -> OpenLog? {
  link: Path = "/proc/{pid}/fd/{number}"
  before = try file_details.metadata(link.any_links(), follow: true)
  id = FileId { device: before.device, inode: before.inode }
  if not logs.has(id) { return none }

  text = io.read("/proc/{pid}/fdinfo/{number}") catch io.Error { reason: :missing, .. } {
    return none
  }

  info = parse_info(text.utf8_lossy()) else fail Malformed {}
  after = try file_details.metadata(link.any_links(), follow: true)
  if not is_reading(info.flags) or not after.is_same_file(before) { return none }

  OpenLog { id, offset: info.offset }
}

data Info { offset: ByteCount, flags: Int }

fn parse_info(text: Str) -> Info? {
  offset = try ByteCount.of(try field(text, "pos:", radix: 10))
  Info { offset, flags: try field(text, "flags:", radix: 8) }
}

fn field(text: Str, label: Str, radix: Int) -> Int? {
  line = try text.lines().first_where(line => line.starts_with(label))
  Int.of(try line.trim_prefix(label).trim().parse_digits(radix))
}

const access_mode = 0o3
const read_only = 0o0
const read_write = 0o2
const append_flag = 0o2000
const path_only_flag = 0o10000000

// A writer's offset is at the end of the log, and would make its process look caught up.
fn is_reading(flags: Int) -> Bool {
  mode = flags & access_mode
  (flags & path_only_flag) == 0
    and (mode == read_only or (mode == read_write and (flags & append_flag) == 0))
}
