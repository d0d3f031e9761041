// Version numbers, as Python's packages write them (PEP 440).

// Two spellings of one version, such as 2.1 and v2.1.0, are equal.
pub type Version {
  pub readonly series: Series,
  pub readonly patch: List<Digits>,  // the numbers after the first two
  pub readonly pre: (Phase, Int)?,
  pub readonly post: Digits?,
  pub readonly dev: Int?,
}
  claim @patch.last() != 0

pub type Digits = Int where it >= 0

// The releases that share their first two numbers, such as 2.1.0 and 2.1.3.
pub data Series { epoch: Int = 0, major: Int, minor: Int }

pub type Phase = alpha | beta | candidate

pub fn Version.is_preview(self) -> Bool { @pre is not none or @dev is not none }

pub fn Series.is_older_than(self, other: Series) -> Bool {
  (@epoch, @major, @minor) < (other.epoch, other.major, other.minor)
}

// Orders the versions that aren't previews. A preview ties with the release that it leads to.
pub fn Version.is_older_than(self, other: Version) -> Bool {
  claim result == precedes(self, other)

  prove agree_before(self, other, 1) == (number_at(self, 0) == number_at(other, 0))
  prove agree_before(self, other, 3)
    == (agree_before(self, other, 2) and number_at(self, 2) == number_at(other, 2))
  if @series != other.series { return @series.is_older_than(other.series) }
  if @patch != other.patch { return @patch < other.patch }
  (@post else -1) < (other.post else -1)
}

// PEP 440's order: the first number that differs decides, and then a post-release comes later.
pub spec fn precedes(a: Version, b: Version) -> Bool {
  count = 3 + max(a.patch.size, b.patch.size)
  (any at in 0..count {
    agree_before(a, b, at) and number_at(a, at) < number_at(b, at)
  })
    or (agree_before(a, b, count)
      and b.post is some(later)
      and (if a.post is some(earlier) { earlier < later }))
}

spec fn agree_before(a: Version, b: Version, end: Int) -> Bool {
  every at in 0..end { number_at(a, at) == number_at(b, at) }
}

// The epoch comes first, and a shorter version is padded with zeros.
spec fn number_at(version: Version, at: Int) -> Int {
  match at {
    0 => version.series.epoch
    1 => version.series.major
    2 => version.series.minor
    else => version.patch.get(at - 3) else 0
  }
}

pub spec fn reads_as(text: Str, version: Version?) -> Bool {
  opaque
  parse(text) == version
}

// Returns none for anything but a public version. An index takes no local one, such as 2.1+cpu.
pub fn parse(text: Str) -> Version? {
  claim never panics
  claim terminates

  lower = text.lower_ascii()
  var reader = Reader { rest: lower.trim_prefix("v") }
  var epoch = 0, numbers: List<Digits> = [try reader.number()]
  if reader.accept("!") {
    epoch = numbers[0]
    numbers = [try reader.number()]
  }

  while reader.number_after(".") is some(number) { numbers.push(number) }
  while numbers.size < 2 { numbers.push(0) }
  while numbers.size > 2 and numbers.last() == 0 { _ = numbers.pop() }

  pre = reader.pre_release()
  post = reader.number_after("-") else reader.suffix(["post", "rev", "r"])
  dev = reader.suffix(["dev"])
  if not reader.rest.is_empty() { return none }

  series = Series { epoch, major: numbers[0], minor: numbers[1] }
  Version { series, patch: copy numbers[2..], pre, post, dev }
}

// A method that finds nothing consumes nothing.
type Reader { rest: Str }

fn Reader.accept(edit self, word: Str) -> Bool {
  @rest = @rest.strip_prefix(word) else return false
  true
}

fn Reader.skip_separator(edit self) { _ = @accept(".") or @accept("-") or @accept("_") }

const digits = ascii_set("0123456789")

fn Reader.number(edit self) -> Digits? {
  end = @rest.skip(0, digits)
  number = try Digits.of(try @rest[..end].to_int())
  @rest = @rest[end..]
  number
}

fn Reader.number_after(edit self, separator: Str) -> Digits? {
  var ahead = Reader { rest: try @rest.strip_prefix(separator) }
  number = try ahead.number()
  @rest = ahead.rest
  number
}

// Reads a part such as ".post2" or "rc". A word has to be listed before any that it begins with.
fn Reader.suffix(edit self, words: [Str]) -> Digits? {
  var ahead = Reader { rest: @rest }
  ahead.skip_separator()
  word = try words.first_where(each_word => ahead.rest.starts_with(each_word))
  @rest = ahead.rest.trim_prefix(word)
  @skip_separator()
  @number() else 0
}

fn Reader.pre_release(edit self) -> (Phase, Int)? {
  if @suffix(["alpha", "a"]) is some(number) { return (:alpha, number) }
  if @suffix(["beta", "b"]) is some(number) { return (:beta, number) }
  (:candidate, try @suffix(["rc", "c", "preview", "pre"]))
}
