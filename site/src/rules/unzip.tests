// Opens a ZIP from its end, as an unzip program does, and checks that its records agree.
import crc

pub fn unzipped(zip: [u8]) -> Map<Text, List<u8>> {
  ending = zip.size - 22
  expect zip[ending..].starts_with("PK\u{5}\u{6}")
  var count: Int = zip.load_le16(ending + 10), at: Int = zip.load_le32(ending + 16)
  var directory_end = ending
  if count == 0xffff {
    expect zip[ending - 20..].starts_with("PK\u{6}\u{7}")
    directory_end = Int(zip.load_le64(ending - 12))
    expect zip[directory_end..].starts_with("PK\u{6}\u{6}")
    (count, at) = (Int(zip.load_le64(directory_end + 32)), Int(zip.load_le64(directory_end + 48)))
  }

  expect at + zip.load_le32(ending + 12) == directory_end
  var files = Map<Text, List<u8>>()
  for _ in 0..count {
    expect zip[at..].starts_with("PK\u{1}\u{2}") and zip.load_le16(at + 10) == 0
    name = zip[at + 46..at + 46 + zip.load_le16(at + 28)]
    header: Int = zip.load_le32(at + 42)
    start = header + 30 + name.size
    expect zip[header..start] == concat(["PK\u{3}\u{4}", zip[at + 6..at + 32], name])

    body = zip[start..start + zip.load_le32(at + 20)]
    expect body.size == zip.load_le32(at + 24) and crc.crc32(0, body) == zip.load_le32(at + 16)
    files[name.utf8_lossy()] = body
    at += 46 + name.size
  }

  expect at == directory_end and files.size == count
  files
}
