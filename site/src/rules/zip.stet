// The records of a ZIP whose files are stored as they are. A ZIP is each entry's header and then
// its bytes, and last the directory of them all.

// A name is ASCII, and `checksum` is the CRC-32 of the entry's bytes.
pub data Entry { name: Text, size: Int, checksum: u32 = 0 }

const header_size = 30
const listing_size = 46
const ending_size = 22

// The usual ending can't count this many entries, so ZIP64's two records go before it.
const many_entries = 0xffff
const long_ending_size = 56 + 20

// 1 January 1980, the earliest date that a ZIP can give.
const no_date = 0x21

pub fn total_size(entries: [Entry]) -> Int {
  entries.sum(it => header_size + listing_size + 2 * it.name.size + it.size)
    + if entries.size >= many_entries { long_ending_size + ending_size } else { ending_size }
}

pub fn header(entry: Entry) -> List<u8> {
  var bytes = List<u8>()
  bytes.put_le32(0x0403_4b50)
  put_description(edit bytes, entry)
  bytes.extend(entry.name)
  bytes
}

// The fields that an entry's header and its listing share.
fn put_description(edit bytes: List<u8>, entry: Entry) {
  bytes.put_le16(10)   // The version that's needed to read it.
  bytes.grow_by(6, 0)  // No flags, no compression and no time of day.
  bytes.put_le16(no_date)
  bytes.put_le32(entry.checksum)
  bytes.put_le32(u32(entry.size))  // As it's stored.
  bytes.put_le32(u32(entry.size))  // As it's unpacked.
  bytes.put_le16(u16(entry.name.size))
  bytes.put_le16(0)  // No extra fields.
}

// All that follows the last entry's bytes.
pub fn directory(entries: [Entry]) -> List<u8> {
  var bytes = List<u8>(), offset = 0
  for entry in entries {
    bytes.put_le32(0x0201_4b50)
    bytes.put_le16(20)  // The version that wrote it.
    put_description(edit bytes, entry)
    bytes.grow_by(10, 0)  // No comment, the only disk, and no attributes.
    bytes.put_le32(u32(offset))
    bytes.extend(entry.name)
    offset += header_size + entry.name.size + entry.size
  }

  size = bytes.size
  if entries.size >= many_entries { put_long_ending(edit bytes, entries.size, size, offset) }
  bytes.put_le32(0x0605_4b50)
  bytes.grow_by(4, 0)                                   // The only disk.
  bytes.put_le16(u16(min(entries.size, many_entries)))  // On this disk.
  bytes.put_le16(u16(min(entries.size, many_entries)))  // In all.
  bytes.put_le32(u32(size))
  bytes.put_le32(u32(offset))
  bytes.put_le16(0)  // No comment.
  bytes
}

fn put_long_ending(edit bytes: List<u8>, count: Int, size: Int, offset: Int) {
  bytes.put_le32(0x0606_4b50)
  bytes.put_le_i64(44)     // The size of the rest of this record.
  bytes.put_le16(45)       // The version that wrote it.
  bytes.put_le16(45)       // The version that's needed to read it.
  bytes.grow_by(8, 0)      // The only disk.
  bytes.put_le_i64(count)  // On this disk.
  bytes.put_le_i64(count)  // In all.
  bytes.put_le_i64(size)
  bytes.put_le_i64(offset)

  bytes.put_le32(0x0706_4b50)
  bytes.put_le32(0)  // The disk that has the record above.
  bytes.put_le_i64(offset + size)
  bytes.put_le32(1)  // How many disks there are.
}
