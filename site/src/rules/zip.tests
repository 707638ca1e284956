import crc
import ./unzip { unzipped }

fn reads_back(bodies: [List<u8>]) -> Bool {
  entries = List.filled_by(bodies.size, i => {
    Entry { name: "L{i}.wav", size: bodies[i].size, checksum: crc.crc32(0, bodies[i]) }
  })

  var zip = List<u8>()
  for i, entry in entries { zip.extend(header(entry) + bodies[i]) }
  zip.extend(directory(entries))
  files = unzipped(zip)
  zip.size == total_size(entries)
    and files.keys() == entries.map(it => it.name)
    and files.values() == bodies
}

test "a ZIP reads back as it was written, and its size is known beforehand" (
  bodies: List<List<u8>>,
) {
  expect reads_back(bodies)
}

test "a ZIP may have more entries than its usual ending can count" {
  expect reads_back(List.filled_by(each(65_534, 65_535, 65_536), i => concat(["{i}"])))
}
