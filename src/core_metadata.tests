import ./samples { identity, source }

fn pairs(text: Str) -> List<(Text, Text)> {
  parse(text).fields.map(field => (field.name, field.value))
}

expect pairs("NAME:NumLib\r\nHome-page:   https://a:1 \nX2:")
  == [("name", "NumLib"), ("home_page", "https://a:1 "), ("x2", "")]

expect pairs("Classifier: a\nPROJECT-url: b\nclassifier: c\n")
  == [("classifiers", "a"), ("project_urls", "b"), ("classifiers", "c")]

// A value keeps its line ends and indents, and a line of spaces isn't the empty line.
expect pairs("License: a\n  \n\tb: c\r\n d\r\nName: e\n")
  == [("license", "a\n  \n\tb: c\r\n d"), ("name", "e")]

expect pairs("License:\n a\nSummary:\tb\rc\n") == [("license", "\n a"), ("summary", "\tb\rc")]

expect parse("Name: a\n\n\n Name: é\r\n\n").description == "\n Name: é\r\n\n"
expect parse("\r\nName: a").fields.is_empty()

test "a blank description is none" {
  expect parse("Name: a{each("", "\n", "\n\n", "\r\n\r\n \t\r\n\n")}").description is none
}

test "any other line is noted, and the fields after it are still read" {
  line = each("Name", ": a", "Name : a", "Home_page: a", "Né: a", "\u{feff}Name: a", " Name: a")
  found = parse("{line}\nVersion: 1\n")
  expect found.bad_lines == [line] and found.fields.map(field => field.name) == ["version"]
}

// A field as a build tool might write it.
data Written { name: u8, spaces: u8, first: Text, more: List<(Bool, Text)> }

const spellings: List<(Text, Text)> = [
  ("Name", "name"),
  ("requires-DIST", "requires_dist"),
  ("Classifier", "classifiers"),
  ("Project-URL", "project_urls"),
  ("X-2-", "x_2_"),
]

fn one_line(text: Str) -> Text { text.replace("\n", "").replace("\r", "") }

test "fields and a description are read back as they were written" (
  written: List<Written>,
  body: Text,
  is_from_windows: Bool,
) {
  line_end = if is_from_windows { "\r\n" } else { "\n" }
  var text = "", expected = List<Field>()
  for field in written {
    (spelling, name) = spellings[field.name % 5]
    var value: Text = one_line(field.first).trim_start()
    for (is_tab, line) in field.more {
      value.add("{line_end}{if is_tab { "\t" } else { " " }}{one_line(line)}")
    }

    text.add("{spelling}:{" ".repeat(field.spaces % 3)}{value}{line_end}")
    expected.push(Field { name, spelling, value })
  }

  expect parse(text) == Metadata { fields: expected, description: none, bad_lines: [] }
  expect parse("{text}{line_end}{body}.")
    == Metadata { fields: expected, description: "{body}.", bad_lines: [] }
}

// ## Checking

fn faults(text: Str) -> List<Text> {
  parse(text).faults(samples.file(source).says).map(fault => "{fault}")
}

expect faults("version: v2.1\nNAME: NumLib\nMetadata-version: 1.0\nDescription: a\n\n").is_empty()

expect faults("{identity}Description: a\n\nb")
  == ["has a Description field in its metadata, and a description after it"]

test "three fields are needed once, and Requires-Python at most once" {
  var text = "", expected = List<Text>()
  for line in identity.lines() + ["Requires-Python: >=3"] {
    (name, count) = (line.cut(':').0, each(0..3))
    text.add([line, line.lower_ascii()].first_items(count).map(one => "{one}\n").join(""))
    if count == 2 { expected.push("has {name} more than once in its metadata") }
    if count == 0 and name != "Requires-Python" { expected.push("has no {name} in its metadata") }
  }

  expect faults(text) == expected
}

test "another project or version is refused" {
  (name, right, wrong) = each(
    ("Name", "numlib", each("num-lib", "numlib2", "numlib ", "numlib\n 2", "")),
    ("Version", "2.1.0", each("2.0.0", "2.1.0rc1", "2.1.0+cpu", "2.1.0\n .1", "")),
  )
  expect faults(identity.replace(right, wrong))
    == ["has {name} \"{wrong}\" in its metadata, which doesn't match the file's name"]
}

test "a field can't take a name that the form needs" {
  name = each(
    "Protocol-Version",
    "Filetype",
    "pyversion",
    "CONTENT",
    "Sha256-Digest",
    "MD5-Digest",
    "Blake2-256-Digest",
    "-Charset-",
  )
  expect faults("{identity}{name}: a\nContent-Type: b\n")
    == ["has {name} in its metadata, a name that the upload form needs"]
}
