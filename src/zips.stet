// Reads a zip, as PKWARE's APPNOTE.TXT describes it. An entry is unpacked a piece at a time, so it
// may be of any size.
import crc
import cursor { Cursor }
import gzip
import io

pub type Flaw = no_end | bad_list | bad_entry(Text) | encrypted(Text) | other_method(Text)

// This follows the zip's name in a sentence.
pub Flaw is Shown {
  fn text(self) -> Text {
    match self {
      :no_end => "isn't an archive, or is cut short"
      :bad_list => "is damaged: its list of entries can't be read"
      :bad_entry(name) => "is damaged: {name} doesn't unpack to its recorded size and checksum"
      :encrypted(name) => "has an encrypted entry, {name}"
      :other_method(name) => "has an entry that's neither stored nor deflated, {name}"
    }
  }
}

// `offset` is where the entry's own header begins.
pub type Entry { raw_name: List<u8>, header: Header, offset: Size }

pub fn Entry.name(self) -> Text { @raw_name.utf8_lossy() }

pub fn Entry.size(self) -> Size { @header.size }

// Returns the entries, once every one of them has been unpacked.
pub fn check(file: io.File) -> List<Entry> fails Flaw | io.Error {
  (listed, list_offset) = read_list(file) catch cursor.Error(_) { fail Flaw.bad_list }
  entries = listed.sorted_by(entry => entry.offset)
  for at, entry in entries {
    end = entry.unpack(file, _ => {})
    if end > (entries.get(at + 1)?.offset else list_offset) { fail Flaw.bad_entry(entry.name()) }
  }

  entries
}

const central_signature = "PK\u{1}\u{2}"
const local_signature = "PK\u{3}\u{4}"
const end_signature = "PK\u{5}\u{6}"
const zip64_end_signature = "PK\u{6}\u{6}"
const zip64_locator_signature = "PK\u{6}\u{7}"
const descriptor_signature = "PK\u{7}\u{8}"

// ## The list of entries

// Returns the entries, and the offset of their list.
fn read_list(file: io.File) -> (List<Entry>, Size) {
  end = read_end(file)

  // The list runs up to the record that describes it. Otherwise bytes have been lost or added, or
  // that record belongs to a zip inside this one.
  if end.list_offset + end.list_size != end.offset { fail Flaw.bad_list }

  list = read(file, end.list_offset, end.list_size)
  var fields = cursor.new(list), entries = List<Entry>()
  while not fields.is_at_end() { entries.push(read_entry(edit fields)) }
  if entries.size != end.count { fail Flaw.bad_list }
  (entries, end.list_offset)
}

// The record that says where the list is.
data End { offset: Size, count: Size, list_size: Size, list_offset: Size }

fn read_end(file: io.File) -> End {
  offset = find_end(file) else fail Flaw.no_end
  if offset >= 20 {
    locator = read(file, offset - 20, 20)
    if locator.strip_prefix(zip64_locator_signature) is some(rest) {
      return read_zip64_end(file, rest)
    }
  }

  record = read(file, offset + 10, 10)
  var fields = cursor.new(record)
  End { offset, count: fields.le16(), list_size: fields.le32(), list_offset: fields.le32() }
}

// A zip ends with a record of 22 bytes and then a comment, so a broken download shows there.
fn find_end(file: io.File) -> Size? {
  record_size = 22
  start = max(file.size() - record_size - 0xffff, 0)
  tail = read(file, start, record_size + 0xffff)
  for at in reverse 0..tail.size {
    if tail[at..].starts_with(end_signature) and tail.le16(at + 20) is some(comment_size) {
      if at + record_size + comment_size == tail.size { return start + at }
    }
  }

  none
}

fn read_zip64_end(file: io.File, locator: [u8]) -> End {
  var place = cursor.new(locator)
  (disk, offset, disks) = (place.le32(), read_wide(edit place), place.le32())
  record = read(file, offset, 56)
  if disk != 0 or disks > 1 or not record.starts_with(zip64_end_signature) { fail Flaw.bad_list }

  var fields = cursor.new(record)
  _ = fields.bytes(32)
  (count, list_size) = (read_wide(edit fields), read_wide(edit fields))
  End { offset, count, list_size, list_offset: read_wide(edit fields) }
}

fn read_entry(edit fields: Cursor) -> Entry {
  if fields.bytes(4) != central_signature.bytes { fail Flaw.bad_list }
  _ = fields.le16()  // what wrote it
  header = read_header(edit fields)
  comment_size = fields.le16()
  _ = fields.bytes(8)  // its disk and its permissions
  offset = fields.le32()
  raw_name = fields.bytes(header.name_size)
  var wide = cursor.new(zip64_field(fields.bytes(header.extra_size)))
  _ = fields.bytes(comment_size)
  Entry { raw_name, header: header.widened(edit wide), offset: widen(offset, edit wide) }
}

// ## Headers

// What's recorded of an entry twice, in the list and just before its data.
data Header {
  version: u16,  // its low byte is the oldest version of the format that can unpack it
  flags: u16,
  method: u16,
  checksum: u32,
  packed_size: Size,
  size: Size,
  name_size: u16,
  extra_size: u16,
}

fn read_header(edit fields: Cursor) -> Header {
  (version, flags, method) = (fields.le16(), fields.le16(), fields.le16())
  _ = fields.le32()  // when it was changed
  Header {
    version,
    flags,
    method,
    checksum: fields.le32(),
    packed_size: fields.le32(),
    size: fields.le32(),
    name_size: fields.le16(),
    extra_size: fields.le16(),
  }
}

const stored = 0
const deflated = 8

fn Header.is_encrypted(self) -> Bool { (@flags & 0x41) != 0 }

fn Header.is_utf8(self) -> Bool { (@flags & 0x800) != 0 }

// The flag 0x20 makes the data a patch, and 6.3 is the format's last version.
fn Header.has_known_method(self) -> Bool {
  (@method == stored or @method == deflated) and (@flags & 0x20) == 0 and (@version & 0xff) <= 63
}

// A writer that can't go back puts the checksum and the sizes after the data.
fn Header.has_descriptor(self) -> Bool { (@flags & 8) != 0 }

fn Header.totals(self) -> (u32, Size, Size) { (@checksum, @packed_size, @size) }

fn Header.widened(self, edit wide: Cursor) -> Header {
  size = widen(@size, edit wide)
  Header { ..self, size, packed_size: widen(@packed_size, edit wide) }
}

// Zip64 fills a number's place with ones, and puts the number in an extra field.
fn widen(number: Size, edit wide: Cursor) -> Size {
  if number == 0xffff_ffff { read_wide(edit wide) } else { number }
}

fn zip64_field(extra: [u8]) -> [u8] {
  var fields = cursor.new(extra), found = extra[..0]
  while fields.remaining() >= 4 {
    (id, size) = (fields.le16(), fields.le16())
    field = fields.bytes(size)
    if id == 1 { found = field }
  }

  found
}

fn read_wide(edit fields: Cursor) -> Size {
  Size.of(fields.le64()) else fail cursor.Error { offset: fields.position(), kind: :too_large }
}

// Returns fewer bytes if the file ends first.
fn read(file: io.File, offset: Int, size: Int) -> List<u8> {
  left = file.size() - offset
  if left <= 0 { return [] }
  file.read_exact(offset, min(size, left)) else fail file.error(:changed)
}

// ## Unpacking

pub fn Entry.contents(self, file: io.File) -> List<u8> {
  var contents = List<u8>()
  _ = @unpack(file, chunk => contents.extend(chunk))
  contents
}

// Gives `add` the entry's contents, and returns the offset at which its data ends.
fn Entry.unpack(self, file: io.File, add: fn([u8])) -> Int fails Flaw | io.Error {
  if @header.is_encrypted() { fail Flaw.encrypted(@name()) }
  if not @header.has_known_method() { fail Flaw.other_method(@name()) }

  damage = Flaw.bad_entry(@name())
  var packed = (@find_data(file) catch cursor.Error(_) { none }) else fail damage
  var inflater = gzip.Decompressor.new(:raw, @header.size), size = 0, checksum: u32 = 0
  loop {
    next = if @header.method == stored {
      packed.next(file)
    } else {
      inflater.next(() => packed.next(file)) catch gzip.Error(_) { fail damage }
    }

    chunk = next else break
    size += chunk.size
    checksum = crc.crc32(checksum, chunk)
    add(chunk)
  }

  if size != @header.size or checksum != @header.checksum { fail damage }
  packed.end
}

// Returns none if the records around the data disagree with the list. An installer that unpacks as
// it downloads goes by those.
fn Entry.find_data(self, file: io.File) -> Span? {
  fixed = read(file, @offset, 30)
  var fields = cursor.new(try fixed.strip_prefix(local_signature))
  local = read_header(edit fields)
  if local.is_encrypted() or local.method != @header.method { return none }

  rest = read(file, @offset + fixed.size, Int(local.name_size) + local.extra_size)
  var rest_fields = cursor.new(rest)
  if rest_fields.bytes(local.name_size) != @raw_name { return none }
  if local.is_utf8() != @header.is_utf8() and not @raw_name.is_ascii() { return none }

  start = @offset + fixed.size + rest.size
  span = Span { at: start, end: start + @header.packed_size }
  agrees = if local.has_descriptor() {
    @header.matches_descriptor(read(file, span.end, 24))
  } else {
    var wide = cursor.new(zip64_field(rest_fields.rest))
    local.widened(edit wide).totals() == @header.totals()
  }

  if agrees { span } else { none }
}

// A descriptor's signature is optional, and its sizes take four bytes each, or eight.
fn Header.matches_descriptor(self, bytes: [u8]) -> Bool {
  (packed_size, size) = (u64(@packed_size).le_bytes(), u64(@size).le_bytes())
  [4, 8].any(width => {
    totals = concat([@checksum.le_bytes(), packed_size[..width], size[..width]])
    bytes.starts_with(totals) or bytes.starts_with(concat([descriptor_signature, totals]))
  })
}

// The part of a file that's left to read.
type Span { at: Int, end: Int }

fn Span.next(edit self, file: io.File) -> List<u8>? {
  chunk = read(file, @at, min(@end - @at, 1 << 16))
  @at += chunk.size
  if chunk.is_empty() { none } else { chunk }
}
