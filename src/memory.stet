// What runs remember of one another, and the bytes that it's saved as. The user knows it as the
// history.
import bytes { Bytes }
import crc
import ./generations { Trust }

// What was measured. Looks that differ in any of these can't be compared.
pub data Subject { folder: Text, pattern: Text, trust: Trust? }

pub data Memory { subject: Subject }

data Saved { subject: Subject }
Saved is Bytes { is_saved = true }

pub type Refusal = not_a_history | damaged | made_for(Subject)

// A file has this line, then a checksum, and then what's saved.
pub const signature = "behind history\n"

pub fn Memory.encode(self) -> List<u8> {
  body = bytes.encode(Saved { subject: @subject })
  concat([signature, crc.crc32(0, body).be_bytes(), body])
}

// `contents` is none if the file is missing.
pub fn decode(contents: [u8]?, subject: Subject) -> Memory {
  claim if succeeds { result.subject == subject }

  file = contents else return Memory { subject }
  signed = file.strip_prefix(signature) else fail Refusal.not_a_history
  checksum = signed.be32(0) else fail Refusal.damaged
  if checksum != crc.crc32(0, signed[4..]) { fail Refusal.damaged }
  saved = bytes.try_decode<Saved>(signed[4..]) else fail Refusal.damaged
  if saved.subject != subject { fail Refusal.made_for(saved.subject) }

  Memory { subject: saved.subject }
}
