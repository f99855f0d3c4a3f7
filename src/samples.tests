// Values that several modules' tests share.
import ./files { ByteCount, FileId, LogFile }

// The simulated clock starts just after this, which is 2027-03-01T09:00:00Z.
pub const start = Moment.from_seconds(1_803_891_600)

pub fn log(name: Str, inode: Int, size: ByteCount, age: Duration) -> LogFile {
  LogFile { name, id: FileId { device: 1, inode }, size, modified: start - age }
}
