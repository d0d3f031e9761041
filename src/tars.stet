// Reads a .tar.gz in the V7, ustar, GNU or pax format. It's unpacked a piece at a time, so an entry
// may be of any size.
import gzip
import io
import streams
import system

pub type Flaw = not_whole | bad_tar

// This follows the archive's name in a sentence.
pub Flaw is Shown {
  fn text(self) -> Text {
    match self {
      :not_whole => "isn't an archive, or is cut short"
      :bad_tar => "is damaged: it doesn't hold a whole tar archive"
    }
  }
}

// Only a plain file has its contents in `size` bytes. A link or a sparse file is `other`.
pub data Entry { path: Text, kind: Kind, size: Size }
pub type Kind = file | folder | other

pub unique type Reader {
  unpacker: gzip.Decompressor = gzip.Decompressor.new(:gzip, system.no_limit),
  at: Size = 0,
  unpacked: streams.Buffer = streams.Buffer.new(),
  unread: Size = 0,  // how much of the last entry's data lies ahead, with its padding
  global: Overrides = Overrides {},
}

pub fn Reader.new() -> Reader { Reader {} }

const block_size = 512

// A long name or a pax header is held in memory, and no build tool's comes near this.
const max_extension_bytes = 10_000_000

// Returns none once the whole file has been unpacked.
pub fn Reader.next(edit self, file: io.File) -> Entry? fails Flaw | io.Error {
  var overrides = copy @global
  loop {
    @skip_data(file)
    header = @next_header(file) else return @finish(file)
    size = header.number(124, 12) else fail Flaw.bad_tar
    match header.flag() {
      'L' => overrides.path = up_to_zero(@extension(file, size)).utf8_lossy()
      'K' => _ = @extension(file, size)  // a link's long target
      'x' | 'X' => overrides.read_pax(@extension(file, size))
      'g' => {
        records = @extension(file, size)
        overrides.read_pax(records)
        @global.read_pax(records)
      }
      else => return @begin_entry(file, header, overrides.size else size, overrides)
    }
  }
}

// Returns the data of the entry that `next` has just returned.
pub fn Reader.contents(edit self, file: io.File, entry: Entry) -> List<u8> fails Flaw | io.Error {
  @peek(file, entry.size)
}

fn Reader.begin_entry(
  edit self,
  file: io.File,
  header: Header,
  size: Size,
  overrides: Overrides,
) -> Entry {
  // A sparse file's map may go on for more blocks, each of which says whether another follows.
  var is_map_longer = header.flag() == 'S' and header.block[482] != 0
  while is_map_longer { is_map_longer = @next_block(file)[504] != 0 }

  path = overrides.path else header.path()
  kind: Kind = match header.flag() {
    '5' => :folder
    0 | '0' | '7' if path.ends_with("/") => :folder
    0 | '0' | '7' if not overrides.is_sparse => :file
    else => :other
  }

  // No data follows a link, a device or a folder, whatever size is recorded for it.
  if header.flag() is not '1'..='6' { @unread = padded(size) }
  Entry { path, kind, size }
}

fn Reader.extension(edit self, file: io.File, size: Size) -> List<u8> {
  if size > max_extension_bytes { fail Flaw.bad_tar }
  @unread = padded(size)
  @peek(file, size)
}

fn padded(size: Size) -> Size { size.round_up(block_size) }

// Returns none at a block of zeros, which ends a tar. Some writers leave it out.
fn Reader.next_header(edit self, file: io.File) -> Header? {
  if @fill(file, 1) == 0 { return none }
  header = Header { block: @next_block(file) }
  if header.block.all(byte => byte == 0) { return none }
  if not header.has_right_checksum() { fail Flaw.bad_tar }
  header
}

// ## The unpacked bytes

fn Reader.next_block(edit self, file: io.File) -> List<u8> {
  block = @peek(file, block_size)
  @unpacked.skip(block_size)
  block
}

fn Reader.peek(edit self, file: io.File, size: Size) -> List<u8> {
  if @fill(file, size) < size { fail Flaw.bad_tar }
  copy @unpacked.buffered()[..size]
}

fn Reader.skip_data(edit self, file: io.File) {
  while @unread > 0 {
    size = min(@unread, @fill(file, 1))
    if size == 0 { fail Flaw.bad_tar }
    @unpacked.skip(size)
    @unread -= size
  }
}

// Nothing marks the end of a gzip file, so only unpacking all of it shows a broken download.
fn Reader.finish(edit self, file: io.File) -> Entry? {
  while @fill(file, 1) > 0 { @unpacked.clear() }
  none
}

// Returns how many bytes are buffered, which is less than `size` only at the end.
fn Reader.fill(edit self, file: io.File, size: Size) -> Int {
  @unpacked.fill(size, () => @unpacker.next(() => file.next_at(edit @at))) catch gzip.Error(_) {
    fail Flaw.not_whole
  }
}

// ## Headers

type Header { block: List<u8> } where block.size == block_size

fn Header.flag(self) -> u8 { @block[156] }

// Only ustar keeps the start of a long path apart. GNU's format has other things there.
fn Header.path(self) -> Text {
  (prefix, name) = (up_to_zero(@block[345..500]), up_to_zero(@block[..100]))
  has_prefix = @block[257..].starts_with("ustar\u{0}") and not prefix.is_empty()
  if has_prefix { concat([prefix, "/", name]).utf8_lossy() } else { name.utf8_lossy() }
}

// The checksum's own place counts as spaces. Old writers add the bytes up as signed numbers.
fn Header.has_right_checksum(self) -> Bool {
  counted = concat([@block[..148], " ".repeat(8), @block[156..]])
  sum = counted.sum(byte => Int(byte))
  @number(148, 8) is some(recorded)
    and (recorded == sum or recorded == sum - 256 * counted.count(byte => byte >= 128))
}

// A number is in octal, or in GNU's base 256 if it's too large for that.
fn Header.number(self, at: Size, width: Size) -> Size? {
  field = @block[at..at + width]
  if field[0] != 0x80 {
    digits = up_to_zero(field).trim()
    return if digits.is_empty() { 0 } else { Size.of(try digits.parse_digits(8)) }
  }

  var number: Size = 0
  for byte in field[1..] {
    number = try Size.of((try number.checked_mul(256)) | Int(byte))
  }

  number
}

fn up_to_zero(bytes: [u8]) -> [u8] { bytes[..bytes.find_or_end(0)] }

// What earlier headers say in place of an entry's own.
type Overrides { path: Text? = none, size: Size? = none, is_sparse: Bool = false }

// Each record is "LENGTH KEY=VALUE\n", and its length counts all of it.
fn Overrides.read_pax(edit self, records: [u8]) {
  var rest = records
  while not up_to_zero(rest.first_items(1)).is_empty() {
    digits = rest.cut(' ').0
    length = digits.parse_digits(10) else fail Flaw.bad_tar
    record = rest.slice(digits.size + 1, length)?.strip_suffix("\n") else fail Flaw.bad_tar
    (key, some(value)) = record.cut('=') else fail Flaw.bad_tar
    if key == "path".bytes or key == "GNU.sparse.name".bytes { @path = value.utf8_lossy() }
    if key == "size".bytes {
      @size = Size.of(value.parse_digits(10) else -1) else fail Flaw.bad_tar
    }

    if key.starts_with("GNU.sparse.") { @is_sparse = true }
    rest = rest[length..]
  }
}
