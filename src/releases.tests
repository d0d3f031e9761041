import ./samples { linux, promised, source, windows }

fn problems(platforms: [Text], files: [Str]) -> List<Text> {
  _ = samples.assemble(platforms, files) catch e { return e.problems.map(problem => "{problem}") }
  []
}

expect problems(promised, [source, windows, linux]).is_empty()
expect problems([], [source]) == ["no platform is promised"]

test "every problem is reported at once" {
  expect problems(promised, []) == [
    "cp313-cp313-manylinux_2_28_x86_64 has no build",
    "cp313-cp313-win_amd64 has no build",
    "there's no source bundle",
  ]
}

test "one build may cover several platforms" {
  platforms: List<Text> = ["py3-none-win32", "py3-none-win_amd64"]
  expect problems(platforms, ["numlib-2.1.0-py3-none-win32.win_amd64.whl", source]).is_empty()
}

test "a second build of a platform is refused, however it's named" {
  second = each(
    "numlib-2.1.0-1-cp313-cp313-win_amd64.whl",
    "NumLib-2.1-cp313-cp313-win_amd64.whl",
    "numlib-2.1.0-cp313-cp313-win32.win_amd64.whl",
  )
  expect problems(promised, [linux, windows, second, source])
    == ["cp313-cp313-win_amd64 has several builds: {windows}, {second}"]
}

test "a build for a newer system doesn't keep the promise" {
  newer = linux.replace("2_28", "2_34")
  expect problems(promised, [newer, windows, source])
    == ["cp313-cp313-manylinux_2_28_x86_64 has no build", "{newer} isn't for any promised platform"]
}

test "a leftover from another release is refused" {
  leftover = each(windows.replace("2.1.0", "2.1.0rc1"), windows.replace("numlib", "other"))
  expect problems(promised, [linux, leftover, source])
    == ["{leftover} is of another project or version"]
}

test "a second source bundle is refused" {
  expect problems(promised, [linux, windows, source, "numlib-2.1.0.zip"])
    == ["there are several source bundles: {source}, numlib-2.1.0.zip"]
}

// Each has a way to write Requires-Python. Those with the same number agree.
const ranges: List<(Text, Int)> = [
  ("", 0),
  ("Requires-Python:", 1),
  ("Requires-Python: >=3.13", 2),
  ("requires-python:>= 3.13 ", 2),
  ("Requires-Python: >=3.1,3", 3),
  ("Requires-Python: >=3.13,<4", 4),
  ("Requires-Python: < 4,\r\n\t>=3.13", 4),
]

test "a release is fit only if all of its files agree on Requires-Python" {
  chosen = [(linux, each(ranges)), (windows, each(ranges)), (source, each(ranges))]
  files = chosen.map(((name, range)) => samples.file_saying(name, samples.identity + range.0))
  release = samples.assemble(promised, [linux, windows, source])
  if Set.of(chosen.map(choice => choice.1.1)).size == 1 {
    expect assemble(release.target, release.promised, files).files == files
  } else {
    expect assemble(release.target, release.promised, files) fails Unfit {
      problems: [:several_pythons(_)],
    }
  }
}
