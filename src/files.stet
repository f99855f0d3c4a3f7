// What's known about a file, as plain values.

pub type ByteCount = Int where 0 <= it

// Tells one file from another, whatever it's called.
pub data FileId { device: Int, inode: Int }

pub data LogFile { name: Text, id: FileId, size: ByteCount, modified: Moment }
