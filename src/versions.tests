fn version(text: Str) -> Version { parse(text) else panic("not a version") }

test "spellings of one version are equal" {
  (first, second) = each(
    ("2.1", "v2.1.0.0"),
    ("2", "0!2.00"),
    ("2.1rc1", "2.1.0-C.1"),
    ("2.1rc0", "2.1preview"),
    ("2.1a3", "2.1_alpha3"),
    ("2.1.post4", "2.1-4"),
    ("2.1.post4", "2.1rev4"),
    ("2.1b1.post2.dev0", "2.1beta1r2dev"),
  )
  expect version(first) == version(second)
}

test "different versions aren't equal" {
  expect version("2.1") != version(each("2.10", "2.1.0.1", "1!2.1", "2.1a0", "2.1.post0", "2.1dev"))
}

test "what isn't a public version is refused" {
  expect parse(each("", "dev", "2.", "2..1", "2.1+cpu", "2.1 ", "-2", "2.1x", "2.é", "1!")) is none
  expect parse("2.1rc99999999999999999999") is none
}

test "alphas, betas, candidates and development builds are previews" {
  expect version(each("2.1a1", "2.1b0", "2.1rc2", "2.1.dev0", "2.1.post1.dev3")).is_preview()
  expect not version(each("0.0.1", "2.1", "2.1.post1")).is_preview()
}

test "releases are ordered by number, and not as text" {
  rising = ["0.9", "1.9", "1.9.post0", "1.9.0.1", "1.9.2", "1.9.10", "1.10", "2027.1", "1!0.1"]
  (i, j) = (each(0..rising.size), each(0..rising.size))
  expect version(rising[i]).is_older_than(version(rising[j])) == (i < j)
}

test "the numbers read back" (major: u16, minor: u16, patch: u16) {
  found = version("{major}.{minor}.{patch}")
  expect found.series == Series { major, minor } and (found.patch.first() else 0) == patch
}

test "no text makes the parser panic" (text: Text) { _ = parse(text) }
