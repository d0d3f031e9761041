// Writes zips and tars for the tests, in each of the forms that build tools do.
import crc
import gzip

pub data Style {
  is_deflated: Bool = false,
  is_zip64: Bool = false,
  is_streamed: Bool = false,  // each entry's sizes and checksum come after its data
}

// An entry as it's recorded, which a test may falsify.
pub data Packed { name: Text, flags: Int, method: Int, checksum: u32, size: Int, data: List<u8> }

pub fn pack(name: Str, contents: [u8], style: Style = Style {}) -> Packed {
  Packed {
    name,
    flags: if style.is_streamed { 8 } else { 0 },
    method: if style.is_deflated { 8 } else { 0 },
    checksum: crc.crc32(0, contents),
    size: contents.size,
    data: if style.is_deflated { gzip.compress(contents, :raw) } else { copy contents },
  }
}

// Takes each file's name and text.
pub fn zip(files: [(Text, Text)], style: Style = Style {}) -> List<u8> {
  join(files.map(((name, text)) => pack(name, text, style)), style)
}

pub fn join(entries: [Packed], style: Style = Style {}) -> List<u8> {
  var out = List<u8>(), directory = List<u8>()
  for entry in entries {
    directory.extend(central_header(entry, out.size, style))
    out.extend(local_entry(entry, style))
  }

  concat([out, directory, end_records(entries.size, directory.size, out.size, style)])
}

fn local_entry(entry: Packed, style: Style) -> List<u8> {
  known = if style.is_streamed { Packed { ..entry, checksum: 0, size: 0, data: [] } } else { entry }
  extra = zip64_field([known.size, known.data.size], style)
  out = concat(["PK", [3, 4], shared_fields(known, extra, style), entry.name, extra, entry.data])
  if not style.is_streamed { return out }

  sizes = numbers(if style.is_zip64 { 8 } else { 4 }, [entry.data.size, entry.size])
  concat([out, "PK", [7, 8], entry.checksum.le_bytes(), sizes])
}

fn central_header(entry: Packed, offset: Int, style: Style) -> List<u8> {
  extra = zip64_field([entry.size, entry.data.size, offset], style)
  rest = numbers(2, [0, 0, 0]) + numbers(4, [0, narrow(offset, style)])
  concat(["PK", [1, 2, 45, 3], shared_fields(entry, extra, style), rest, entry.name, extra])
}

fn shared_fields(entry: Packed, extra: [u8], style: Style) -> List<u8> {
  concat([
    numbers(2, [if style.is_zip64 { 45 } else { 20 }, entry.flags, entry.method, 0, 33]),
    numbers(4, [Int(entry.checksum), narrow(entry.data.size, style), narrow(entry.size, style)]),
    numbers(2, [entry.name.size, extra.size]),
  ])
}

fn end_records(count: Int, size: Int, offset: Int, style: Style) -> List<u8> {
  counts = numbers(2, [0, 0, narrow(count, style), narrow(count, style)])
  place = numbers(4, [narrow(size, style), narrow(offset, style)])
  end = concat(["PK", [5, 6], counts, place, [0, 0]])
  if not style.is_zip64 { return end }

  record = numbers(8, [44]) + numbers(2, [45, 45]) + numbers(8, [0, count, count, size, offset])
  locator = numbers(4, [0]) + numbers(8, [offset + size]) + numbers(4, [1])
  concat(["PK", [6, 6], record, "PK", [6, 7], locator, end])
}

// Zip64 fills a number's old place with ones, and puts the number in a wider one.
fn narrow(number: Int, style: Style) -> Int {
  if style.is_zip64 { -1 } else { number }
}

fn zip64_field(values: [Int], style: Style) -> List<u8> {
  if style.is_zip64 { numbers(2, [1, 8 * values.size]) + numbers(8, values) } else { [] }
}

fn numbers(width: Int, values: [Int]) -> List<u8> {
  values.flat_map(value => copy u64.wrap(value).le_bytes()[..width])
}

// ## Tars

// The formats differ in where they put a path that's longer than 100 bytes. V7 has no room for one.
pub type Format = v7 | ustar | gnu | pax

// Takes each file's path and text, and doesn't compress the result.
pub fn tar(files: [(Text, Text)], format: Format = :pax) -> List<u8> {
  entries = files.flat_map(((path, text)) => tar_file(path, text, format))
  entries + List.filled(1024, u8(0))
}

pub fn tar_file(path: Str, contents: [u8], format: Format = :pax) -> List<u8> {
  if path.size <= 100 { return tar_entry(path, '0', contents, format) }

  short = tar_entry(path.first_bytes(100), '0', contents, format)
  match format {
    :v7 => panic("the path is too long")
    :gnu => tar_entry("././@LongLink", 'L', "{path}\u{0}", format) + short
    :pax => tar_entry("pax", 'x', pax_record("mtime", "1.5") + pax_record("path", path)) + short
    :ustar => {
      (prefix, name) = path.cut_last('/')
      with_field(tar_entry(name else "", '0', contents, format), 345, prefix)
    }
  }
}

pub fn tar_entry(name: Str, flag: u8, contents: [u8], format: Format = :pax) -> List<u8> {
  magic = match format {
    :v7 => ""
    :gnu => "ustar  "
    :ustar | :pax => "ustar\u{0}00"
  }

  var entry = concat([List.filled(512, u8(0)), contents])
  entry.grow_to(entry.size.round_up(512), 0)
  entry[156] = flag
  entry = with_field(entry, 124, contents.size.to_radix(8, 11))
  with_field(with_field(entry, 257, magic), 0, name)
}

// Writes over part of an entry's header, and mends its checksum.
pub fn with_field(take entry: List<u8>, at: Size, value: [u8]) -> List<u8> {
  for offset, byte in value { entry[at + offset] = byte }
  for offset in 148..156 { entry[offset] = ' ' }
  checksum = entry[..512].sum(byte => Int(byte)).to_radix(8, 6)
  for offset, byte in "{checksum}\u{0}".bytes { entry[148 + offset] = byte }
  entry
}

pub fn pax_record(key: Str, value: Str) -> Text {
  rest = " {key}={value}\n"
  "{rest.size + "{rest.size + "{rest.size}".size}".size}{rest}"
}
