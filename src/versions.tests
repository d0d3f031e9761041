fn version(text: Str) -> Version { parse(text) else panic("not a version") }

test "spellings of one version are equal" {
  (first, second) = each(
    ("2.1", "v2.1.0.0"),
    ("2", "0!2.00"),
    ("2.1rc1", "2.1.0-C.1"),
    ("2.1rc0", "2.1preview"),
    ("2.1a3", "2.1_alpha3"),
    ("2.1.post4", "2.1-4"),
    ("2.1.post4", "2.1rev4"),
    ("2.1b1.post2.dev0", "2.1beta1r2dev"),
  )
  expect version(first) == version(second)
}

test "different versions aren't equal" {
  expect version("2.1") != version(each("2.10", "2.1.0.1", "1!2.1", "2.1a0", "2.1.post0", "2.1dev"))
}

test "what isn't a public version is refused" {
  expect parse(each("", "dev", "2.", "2..1", "2.1+cpu", "2.1 ", "-2", "2.1x", "2.é", "1!")) is none
  expect parse("2.1rc99999999999999999999") is none
}

test "alphas, betas, candidates and development builds are previews" {
  expect version(each("2.1a1", "2.1b0", "2.1rc2", "2.1.dev0", "2.1.post1.dev3")).is_preview()
  expect not version(each("0.0.1", "2.1", "2.1.post1")).is_preview()
}

test "releases are ordered by number, and not as text" {
  rising = ["0.9", "1.9", "1.9.post0", "1.9.0.1", "1.9.2", "1.9.10", "1.10", "2027.1", "1!0.1"]
  (i, j) = (each(0..rising.size), each(0..rising.size))
  expect version(rising[i]).is_older_than(version(rising[j])) == (i < j)
}

test "the numbers read back" (major: u16, minor: u16, patch: u16) {
  found = version("{major}.{minor}.{patch}")
  expect found.series == Series { major, minor } and (found.patch.first() else 0) == patch
}

test "no text makes the parser panic" (text: Text) { _ = parse(text) }

// ## Generated versions

type Small = Int where 0 <= it <= 11
type Numbers = List<Small> where 1 <= it.size <= 5
type Pick = Int where 0 <= it <= 3

// A version as PEP 440 defines it, with no thought of how it's spelled or stored.
data Model { epoch: Small, numbers: Numbers, pre: (Phase, Small)?, post: Small?, dev: Small? }

// The freedoms that PEP 440 gives whoever writes a version.
data Style {
  has_v: Bool,
  is_upper: Bool,
  is_terse: Bool,
  pads: Bool,
  word: Pick,
  before: Pick,
  after: Pick,
}

fn Model.spelled(self, style: Style) -> Text {
  var text = if style.has_v { "v" } else { "" }
  if @epoch > 0 or not style.is_terse { text.add("{style.number(@epoch)}!") }
  text.add(@numbers.map(number => style.number(number)).join("."))
  if @pre is some((phase, number)) {
    text.add(match phase {
      :alpha => style.suffix(["a", "alpha"], number)
      :beta => style.suffix(["b", "beta"], number)
      :candidate => style.suffix(["rc", "c", "pre", "preview"], number)
    })
  }

  if @post is some(number) {
    // After a word with no number, "-4" would be that word's number.
    is_bare = style.word == 3 and not style.is_terse
    text.add(if is_bare { "-{number}" } else { style.suffix(["post", "rev", "r"], number) })
  }

  if @dev is some(number) { text.add(style.suffix(["dev"], number)) }
  if style.is_upper { text.upper_ascii() } else { text }
}

fn Style.number(self, number: Int) -> Text {
  number.zero_pad(if @pads { 3 } else { 1 })
}

fn Style.suffix(self, words: [Str], number: Int) -> Text {
  separators = ["", ".", "-", "_"]
  word = "{separators[@before]}{words[@word % words.size]}"
  if number == 0 and @is_terse { word } else { "{word}{separators[@after]}{@number(number)}" }
}

fn Model.padded(self) -> List<Int> {
  List.filled_by(6, at => if at == 0 { Int(@epoch) } else { @numbers.get(at - 1) else 0 })
}

test "every spelling of a version gives back its parts" (model: Model, style: Style) {
  found = version(model.spelled(style))
  var numbers: List<Int> = [found.series.epoch, found.series.major, found.series.minor]
  for number in found.patch { numbers.push(number) }
  numbers.grow_to(6, 0)
  expect numbers == model.padded()
  expect found.pre == model.pre.map(((phase, number)) => (phase, Int(number)))
  expect (found.post else -1) == (model.post else -1) and (found.dev else -1) == (model.dev else -1)
  expect found.is_preview() == (model.pre is not none or model.dev is not none)
}

test "two spellings of any version are equal" (model: Model, first: Style, second: Style) {
  expect version(model.spelled(first)) == version(model.spelled(second))
}

test "every pair of short releases is ordered as if padded with zeros" {
  var releases = List<(List<Int>, Version)>()
  for size in 1..=4 {
    for choice in 0..3.pow(size) {
      numbers = List.filled_by(size, at => [0, 2, 10][choice / 3.pow(at) % 3])
      text = numbers.map(number => "{number}").join(".")
      padded = numbers + List.filled(4 - size, 0)
      releases.push(([0] + padded + [-1], version(text)))
      if size < 4 {
        releases.push(([0] + padded + [0], version("{text}.post0")))
        releases.push(([1] + padded + [-1], version("1!{text}")))
      }
    }
  }

  for (first_key, first) in releases {
    for (second_key, second) in releases {
      expect first.is_older_than(second) == (first_key < second_key)
      expect (first == second) == (first_key == second_key)
    }
  }
}
