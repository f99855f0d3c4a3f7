// Values that several modules' tests share.
import ./files { ByteCount, FileId, LogFile }
import ./position { OpenLog }

// The simulated clock starts just after this, which is 2027-03-01T09:00:00Z.
pub const start = Moment.from_seconds(1_803_891_600)

pub fn log(name: Str, inode: Int, size: ByteCount, age: Duration) -> LogFile {
  LogFile { name, id: FileId { device: 1, inode }, size, modified: start - age }
}

// Four hourly generations, whose inodes are 1 to 4 from the oldest on.
pub fn four_logs() -> List<LogFile> {
  [log("a.3", 1, 1000, 150m), log("a.2", 2, 200, 90m), log("a.1", 3, 30, 30m), log("a", 4, 4, 0s)]
}

pub fn open_log(inode: Int, offset: ByteCount) -> OpenLog {
  OpenLog { id: FileId { device: 1, inode }, offset }
}

pub fn removed_log(file: LogFile, offset: ByteCount) -> OpenLog {
  OpenLog { id: file.id, offset, removed: file }
}
