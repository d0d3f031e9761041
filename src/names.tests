fn platforms_of(name: Str) -> List<Text> {
  :build(found) = parse(name)?.kind else panic("not a wheel")
  found.map(each_one => "{each_one}")
}

test "a project has one spelling" {
  expect project(each("num-lib", "Num_Lib", "num._-lib")) == "num-lib"
  expect project(each("", "-num", "num.", "num lib", "num/lib", "núm")) is none
}

test "a name gives its project and version" {
  name = each("num_lib-2.1.0.tar.gz", "Num-Lib-2.1.zip", "num_lib-2.1.0-7b-py3-none-any.whl")
  expect parse(name) is some(found)
    and found.project == "num-lib"
    and found.version == versions.parse("2.1")
    and (found.kind is :source) == not name.ends_with(".whl")
}

test "a wheel runs on every combination that its name lists" {
  expect platforms_of("n-1-cp312.cp313-abi3-win32.WIN_AMD64.whl")
    == ["cp312-abi3-win32", "cp312-abi3-win_amd64", "cp313-abi3-win32", "cp313-abi3-win_amd64"]
}

test "the two names of a Linux system are one platform" {
  expect platforms_of("n-1-cp313-cp313-manylinux_2_17_x86_64.manylinux2014_x86_64.whl")
    == ["cp313-cp313-manylinux_2_17_x86_64"]
  expect platform("py3-none-manylinux1_i686") == platform("py3-none-manylinux_2_5_i686")
  expect platform("py3-none-manylinux2010_i686") == platform("py3-none-manylinux_2_12_i686")
}

test "a promised platform is exactly one" {
  expect platform("cp313-cp313-win32")
    == Platform { python: "cp313", abi: "cp313", system: "win32" }
  expect platform(each("win32", "py2.py3-none-any", "py3--any", "py3-none-*")) is none
}

test "other names are refused" {
  name = each(
    "notes.txt",
    "n.tar.gz",
    "n-1-py3-any.whl",
    "n-1-x-py3-none-any.whl",
    "n-1-py3.-none-any.whl",
    "n-1+cpu-py3-none-any.whl",
    "n-1-py3-none-any (1).whl",
  )
  expect parse(name) is none
}

test "in a listing, the version is all that follows the project's name" {
  (name, version) = each(
    ("num-lib-1.0-3.tar.gz", "1.0.post3"),
    ("Num_Lib-2.1-rc1.zip", "2.1rc1"),
    ("num-lib-2.1.tar.gz", "2.1"),
    ("other-2.1.tar.gz", "2.1"),
    ("num_lib-2.1-3-py3-none-any.whl", "2.1"),
  )
  expect parse_listed(name, "num-lib") is some(says) and says.version == versions.parse(version)
  expect parse_listed(each("num-lib-0.9.solaris-2.10.tar.gz", "num-lib-é.zip"), "num-lib") is none
}

test "a dist-info folder's project and version may both have dashes" {
  says = parse("num_lib-1.0.post3-py3-none-any.whl") else panic("not a wheel")
  expect is_release(each("num_lib-1.0.post3", "Num-Lib-1.0-3", "num.lib-1-r3"), says)
  expect not is_release(each("num_lib-1.0", "num-1.0-3", "num_lib", "num_lib-1.0-3+cpu"), says)
}

test "no name makes the parser panic" (text: Text) { _ = parse(text + each(".whl", ".zip")) }

// ## Generated names

// The parts are chosen to look like each other's, or like the start of another.
const words: List<Text> = ["num", "lib2", "3", "whl"]
const numbers: List<Text> = ["2.1.0", "2.10", "3", "1!2.1rc1", "2.1.post1.dev2"]
const pythons: List<Text> = ["cp313", "cp31", "py3"]
const abis: List<Text> = ["cp313", "cp313t", "abi3", "none"]

// Each has a name that a wheel may give, and the system that it means.
const systems: List<(Text, Text)> = [
  ("win32", "win32"),
  ("win_amd64", "win_amd64"),
  ("macosx_14_0_universal2", "macosx_14_0_universal2"),
  ("manylinux_2_17_x86_64", "manylinux_2_17_x86_64"),
  ("manylinux2014_x86_64", "manylinux_2_17_x86_64"),
  ("manylinux2014_aarch64", "manylinux_2_17_aarch64"),
  ("manylinux2010_x86_64", "manylinux_2_12_x86_64"),
  ("manylinux1_i686", "manylinux_2_5_i686"),
  ("musllinux_1_2_x86_64", "musllinux_1_2_x86_64"),
  ("any", "any"),
]

type Picks = List<u8> where 1 <= it.size <= 3

fn pick<T: Copy>(choices: [T], choice: u8) -> T { choices[Int(choice) % choices.size] }

fn picked(choices: [Text], picks: Picks) -> List<Text> {
  picks.map(choice => pick(choices, choice))
}

data Wheel { pythons: Picks, abis: Picks, systems: Picks, build: u8, is_upper: Bool }

test "a wheel's name gives back what it was made from" (
  project_words: Picks,
  number: u8,
  wheel: Wheel,
) {
  (name, version) = (picked(words, project_words), pick(numbers, number))
  (its_pythons, its_abis) = (picked(pythons, wheel.pythons), picked(abis, wheel.abis))
  its_systems = wheel.systems.map(choice => pick(systems, choice))
  tags = [its_pythons, its_abis, its_systems.map(system => system.0)].map(part => part.join("."))
  build = ["", "-1", "-7b", "-0_cp313"][wheel.build % 4]
  stem = "{name.join("_")}-{version}{build}-{tags.join("-")}"

  says = parse("{if wheel.is_upper { stem.upper_ascii() } else { stem }}.whl") else panic("refused")
  expect says.project == name.join("-") and says.version == versions.parse(version)
  :build(found) = says.kind else panic("not a wheel")
  var expected = Set<Platform>()
  for python in its_pythons {
    for abi in its_abis {
      for (_, system) in its_systems { expected.add(Platform { python, abi, system }) }
    }
  }

  expect Set.of(found) == expected and found.size == expected.size
}

test "a source bundle's name gives back what it was made from" (project_words: Picks, number: u8) {
  (name, version) = (picked(words, project_words), pick(numbers, number))
  stem = "{name.join(each("_", "-", ".", "_-"))}-{version}"
  expect parse("{stem}{each(".tar.gz", ".zip")}") is some(says)
    and says.project == name.join("-")
    and says.version == versions.parse(version)
    and says.kind is :source
}

test "a promised platform is read as a wheel's is" {
  (python, abi, (written, system)) = (each(pythons), each(abis), each(systems))
  expect platform("{python}-{abi}-{written}") == Platform { python, abi, system }
}
