import ./samples { identity, source, windows }

fn is_kept(promise: Promise, name: Str, lines: Str) -> Bool {
  promise.breaches(samples.file_saying(name, identity + lines)).is_empty()
}

expect is_kept(Promise {}, windows, "Summary: a\nRequires-Python: >=3\nRequires-Dist: blas\n")

test "a promised summary has to be every file's, letter for letter" {
  (lines, expected) = each(
    ("summary:  Fast sums", true),
    ("Summary: Fast  sums", false),
    ("Summary: fast sums", false),
    ("Summary: Fast sums\nSummary: Slow sums", false),
    ("\nSummary: Fast sums", false),
  )
  expect is_kept(Promise { summary: "Fast sums" }, each(windows, source), lines) == expected
}

test "a promised Requires-Python has to agree with every file's" {
  (lines, expected) =
    each(("Requires-Python: >=3.13, <4", true), ("Requires-Python: >=3.13", false), ("", false))
  promise = Promise { requires_python: "<4,>= 3.13" }
  expect is_kept(promise, each(windows, source), lines) == expected
}

test "promised requirements have to be every wheel's, in any order and with any spaces" {
  choices: List<Text> = ["blas>=1", "blas >= 1", "lapack", "mkl"]
  chosen = [each(choices), each(choices), each(choices)].first_items(each(0..=3))
  lines = chosen.map(line => "Requires-Dist: {line}\n").join("")
  promise = Promise { requires_dist: ["lapack", "blas >=1"] }
  expect is_kept(promise, windows, lines)
    == (chosen.size == 2 and chosen.has("lapack") and chosen.any(line => line.starts_with("blas")))
  expect is_kept(promise, source, lines)
}
