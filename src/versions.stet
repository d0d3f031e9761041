// Version numbers, as Python's packages write them (PEP 440).

// Two spellings of one version, such as 2.1 and v2.1.0, are equal.
pub data Version {
  series: Series,
  patch: List<Int> = [],  // the numbers after the first two, without trailing zeros
  pre: (Phase, Int)? = none,
  post: Int? = none,
  dev: Int? = none,
}

// The releases that share their first two numbers, such as 2.1.0 and 2.1.3.
pub data Series { epoch: Int = 0, major: Int, minor: Int }

pub type Phase = alpha | beta | candidate

pub fn Version.is_preview(self) -> Bool { @pre is not none or @dev is not none }

pub fn Series.is_older_than(self, other: Series) -> Bool {
  (@epoch, @major, @minor) < (other.epoch, other.major, other.minor)
}

// Orders the versions that aren't previews. A preview ties with the release that it leads to.
pub fn Version.is_older_than(self, other: Version) -> Bool {
  if @series != other.series { return @series.is_older_than(other.series) }
  if @patch != other.patch { return @patch < other.patch }
  (@post else -1) < (other.post else -1)
}

pub spec fn reads_as(text: Str, version: Version?) -> Bool {
  opaque
  parse(text) == version
}

// Returns none for anything but a public version. An index takes no local one, such as 2.1+cpu.
pub fn parse(text: Str) -> Version? {
  claim never panics
  claim terminates

  lower = text.lower_ascii()
  var reader = Reader { rest: lower.trim_prefix("v") }
  var epoch = 0, numbers: List<Int> = [try reader.number()]
  if reader.accept("!") {
    epoch = numbers[0]
    numbers = [try reader.number()]
  }

  while reader.number_after(".") is some(number) { numbers.push(number) }
  while numbers.size < 2 { numbers.push(0) }
  while numbers.size > 2 and numbers.last() == 0 { _ = numbers.pop() }

  pre = reader.pre_release()
  post = reader.number_after("-") else reader.suffix(["post", "rev", "r"])
  dev = reader.suffix(["dev"])
  if not reader.rest.is_empty() { return none }

  series = Series { epoch, major: numbers[0], minor: numbers[1] }
  Version { series, patch: copy numbers[2..], pre, post, dev }
}

// A method that finds nothing consumes nothing.
type Reader { rest: Str }

fn Reader.accept(edit self, word: Str) -> Bool {
  @rest = @rest.strip_prefix(word) else return false
  true
}

fn Reader.skip_separator(edit self) { _ = @accept(".") or @accept("-") or @accept("_") }

const digits = ascii_set("0123456789")

fn Reader.number(edit self) -> Int? {
  end = @rest.skip(0, digits)
  number = try @rest[..end].to_int()
  @rest = @rest[end..]
  number
}

fn Reader.number_after(edit self, separator: Str) -> Int? {
  var ahead = Reader { rest: try @rest.strip_prefix(separator) }
  number = try ahead.number()
  @rest = ahead.rest
  number
}

// Reads a part such as ".post2" or "rc". A word has to be listed before any that it begins with.
fn Reader.suffix(edit self, words: [Str]) -> Int? {
  var ahead = Reader { rest: @rest }
  ahead.skip_separator()
  word = try words.first_where(each_word => ahead.rest.starts_with(each_word))
  @rest = ahead.rest.trim_prefix(word)
  @skip_separator()
  @number() else 0
}

fn Reader.pre_release(edit self) -> (Phase, Int)? {
  if @suffix(["alpha", "a"]) is some(number) { return (:alpha, number) }
  if @suffix(["beta", "b"]) is some(number) { return (:beta, number) }
  (:candidate, try @suffix(["rc", "c", "preview", "pre"]))
}
