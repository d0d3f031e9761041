import system { FakeDisk }
import ./packing { Format, pax_record, tar_entry, tar_file, with_field }

with Fs, Disk, FileInfo = FakeDisk.new()

// Returns each entry's path, with a file's text or else the entry's kind.
fn unpack_gzip(packed: [u8]) -> List<(Text, Text)> {
  Fs.files["a.tar.gz"] = copy packed
  file = io.open("a.tar.gz")
  var reader = Reader.new(), found = List<(Text, Text)>()
  while reader.next(file) is some(entry) {
    text = if entry.kind is :file {
      reader.contents(file, entry).utf8_lossy()
    } else {
      entry.kind.name
    }

    found.push((entry.path, text))
  }

  found
}

fn unpack(parts: [List<u8>]) -> List<(Text, Text)> { unpack_gzip(gzip.compress(parts.join([]))) }

test "files are read back from a tar of any format" (format: Format, files: List<(u8, Text)>) {
  longest = if format is :v7 { 90 } else { 150 }
  named = files.map(((length, text)) => ("{"a".repeat(1 + length % longest)}/PKG-INFO", text))
  expect unpack([packing.tar(named, format)]) == named
}

test "a file may end at any place in a block, and be longer than one read" {
  text = "a".repeat(each(0, 1, 511, 512, 513, 200_000))
  expect unpack([tar_file("a", text), tar_file("b", "c")]) == [("a", text), ("b", "c")]
}

test "a link or a folder has no data, whatever size is recorded for it" {
  (flag, kind) = each(("1", "other"), ("2", "other"), ("5", "folder"))
  entry = with_field(tar_entry("a", flag[0], ""), 124, "00000001000")
  expect unpack([tar_entry("long", 'K', "target"), entry, tar_file("b", "c")])
    == [("a", kind), ("b", "c")]
  expect unpack([tar_entry("a/", 0, "", :v7)]) == [("a/", "folder")]
}

test "a size may be in base 256, or in a pax header" {
  unsized = with_field(tar_file("a", "text"), 124, "00000000000")
  entry = each(
    with_field(unsized, 124, [0x80, 0, 0, 0, 0, 0, 0, 0, 0, 0, 0, 4]),
    tar_entry("pax", 'x', pax_record("size", "4")) + unsized,
  )
  expect unpack([entry, tar_file("b", "c")]) == [("a", "text"), ("b", "c")]
}

test "a global header isn't an entry, and applies to all that follow it" {
  files = tar_file("a", "1") + tar_file("b", "2")
  expect unpack([tar_entry("git", 'g', pax_record("comment", "x")), files])
    == [("a", "1"), ("b", "2")]
  expect unpack([tar_entry("git", 'g', pax_record("path", "c")), files]) == [("c", "1"), ("c", "2")]
}

test "GNU's format has no prefix" {
  expect unpack([with_field(tar_file("a", "b", :gnu), 345, "14000000000")]) == [("a", "b")]
}

test "a tar that's damaged is refused, though its gzip is whole" {
  entry = tar_file("a", "text")
  bad = each(
    copy "text".bytes,
    copy entry[..511],
    copy entry[..514],
    copy entry[..1023],
    concat(["b", entry[1..]]),
    with_field(entry, 124, "00000000009"),
    with_field(entry, 124, [0x80, 1, 0, 0, 0, 0, 0, 0, 0, 0, 0, 4]),
    tar_entry("pax", 'x', pax_record("size", "{(1 << 56) + each(-1, 0, 1)}")) + entry,
    with_field(tar_entry("long", 'L', "a"), 124, "77777777777"),
    tar_entry("pax", 'x', each("0 ", "1 ", "99 path=a\n", "9 path=ab", "7 path\n", "9 size=a\n"))
      + entry,
  )
  expect unpack([entry, bad]) fails Flaw.bad_tar
}

test "the gzip has to be whole, even past the end of the tar" {
  packed = gzip.compress(packing.tar([("a", "b")]) + List.filled(200_000, u8(0)))
  expect unpack_gzip(packed + [0, 0]) == [("a", "b")]
  expect unpack_gzip(each(copy packed[..packed.size - 1], packed + [1])) fails Flaw.not_whole
}

test "no header makes the reader panic" (flag: u8, changes: List<(u8, u8)>, records: Text) {
  var entry = tar_entry("a", "0LKxgS".bytes[flag % 6], records)
  for (at, byte) in changes { entry = with_field(entry, 100 + at % 64, [byte]) }
  _ = unpack([entry, tar_file("b", "c")]) catch Flaw(_) { [] }
}
