fn platforms_of(name: Str) -> List<Text> {
  :build(found) = parse(name)?.kind else panic("not a wheel")
  found.map(each_one => "{each_one}")
}

test "a project has one spelling" {
  expect project(each("num-lib", "Num_Lib", "num._-lib")) == "num-lib"
  expect project(each("", "-num", "num.", "num lib", "num/lib", "núm")) is none
}

test "a name gives its project and version" {
  name = each("num_lib-2.1.0.tar.gz", "Num-Lib-2.1.zip", "num_lib-2.1.0-7b-py3-none-any.whl")
  expect parse(name) is some(found)
    and found.project == "num-lib"
    and found.version == versions.parse("2.1")
    and (found.kind is :source) == not name.ends_with(".whl")
}

test "a wheel runs on every combination that its name lists" {
  expect platforms_of("n-1-cp312.cp313-abi3-win32.WIN_AMD64.whl")
    == ["cp312-abi3-win32", "cp312-abi3-win_amd64", "cp313-abi3-win32", "cp313-abi3-win_amd64"]
}

test "the two names of a Linux system are one platform" {
  expect platforms_of("n-1-cp313-cp313-manylinux_2_17_x86_64.manylinux2014_x86_64.whl")
    == ["cp313-cp313-manylinux_2_17_x86_64"]
  expect platform("py3-none-manylinux1_i686") == platform("py3-none-manylinux_2_5_i686")
  expect platform("py3-none-manylinux2010_i686") == platform("py3-none-manylinux_2_12_i686")
}

test "a promised platform is exactly one" {
  expect platform("cp313-cp313-win32")
    == Platform { python: "cp313", abi: "cp313", system: "win32" }
  expect platform(each("win32", "py2.py3-none-any", "py3--any", "py3-none-*")) is none
}

test "other names are refused" {
  name = each(
    "notes.txt",
    "n.tar.gz",
    "n-1-py3-any.whl",
    "n-1-x-py3-none-any.whl",
    "n-1-py3.-none-any.whl",
    "n-1+cpu-py3-none-any.whl",
    "n-1-py3-none-any (1).whl",
  )
  expect parse(name) is none
}

test "no name makes the parser panic" (text: Text) { _ = parse(text + each(".whl", ".zip")) }
