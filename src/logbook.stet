// What's kept between sittings, and its bytes. It holds what she did and not where that left her,
// so the only way from a logbook to a position is through the rules.
import bytes { Bytes }
import crc
import ./history { Deed }

// One lake: the deeds that haven't been undone, and the fewest days that it has been won in.
pub data Page { deeds: List<Deed>, best_days: Int? }

// The pages are in the order of the lakes.
pub data Logbook { level_index: Int, pages: List<Page> }

Logbook is Bytes { is_saved = true }

pub data Damaged {}

// A checksum comes first, since a changed move or score could still be a legal one.
const checksum_size = 4

pub fn Logbook.encode(self) -> List<u8> {
  body = bytes.encode(self)
  concat([crc.crc32(0, body).be_bytes(), body])
}

pub fn Logbook.decode(saved: [u8]) -> Logbook {
  checksum = saved.be32(0) else fail Damaged {}
  body = saved[checksum_size..]
  if checksum != crc.crc32(0, body) { fail Damaged {} }
  bytes.try_decode<Logbook>(body) else fail Damaged {}
}

// What's written is never taken for damaged, and reads back the same.
pub fn reads_back(logbook: Logbook) -> Bool {
  claim succeeds and result

  Logbook.decode(logbook.encode()) == logbook
}
