fn pairs(text: Str) -> List<(Text, Text)> {
  parse(text).fields.map(field => (field.name, field.value))
}

expect pairs("NAME:NumLib\r\nHome-page:   https://a:1 \nX2:")
  == [("name", "NumLib"), ("home_page", "https://a:1 "), ("x2", "")]

expect pairs("Classifier: a\nPROJECT-url: b\nclassifier: c\n")
  == [("classifiers", "a"), ("project_urls", "b"), ("classifiers", "c")]

// A value keeps its line ends and indents, and a line of spaces isn't the empty line.
expect pairs("License: a\n  \n\tb: c\r\n d\r\nName: e\n")
  == [("license", "a\n  \n\tb: c\r\n d"), ("name", "e")]

expect pairs("License:\n a\nSummary:\tb\rc\n") == [("license", "\n a"), ("summary", "\tb\rc")]

expect parse("Name: a\n\n\n Name: é\r\n\n").description == "\n Name: é\r\n\n"
expect parse("\r\nName: a").fields.is_empty()

test "a blank description is none" {
  expect parse("Name: a{each("", "\n", "\n\n", "\r\n\r\n \t\r\n\n")}").description is none
}

test "any other line is noted, and the fields after it are still read" {
  line = each("Name", ": a", "Name : a", "Home_page: a", "Né: a", "\u{feff}Name: a", " Name: a")
  found = parse("{line}\nVersion: 1\n")
  expect found.bad_lines == [line] and found.fields.map(field => field.name) == ["version"]
}

// A field as a build tool might write it.
data Written { name: u8, spaces: u8, first: Text, more: List<(Bool, Text)> }

const spellings: List<(Text, Text)> = [
  ("Name", "name"),
  ("requires-DIST", "requires_dist"),
  ("Classifier", "classifiers"),
  ("Project-URL", "project_urls"),
  ("X-2-", "x_2_"),
]

fn one_line(text: Str) -> Text { text.replace("\n", "").replace("\r", "") }

test "fields and a description are read back as they were written" (
  written: List<Written>,
  body: Text,
  is_from_windows: Bool,
) {
  line_end = if is_from_windows { "\r\n" } else { "\n" }
  var text = "", expected = List<Field>()
  for field in written {
    (spelling, name) = spellings[field.name % 5]
    var value: Text = one_line(field.first).trim_start()
    for (is_tab, line) in field.more {
      value.add("{line_end}{if is_tab { "\t" } else { " " }}{one_line(line)}")
    }

    text.add("{spelling}:{" ".repeat(field.spaces % 3)}{value}{line_end}")
    expected.push(Field { name, spelling, value })
  }

  expect parse(text) == Metadata { fields: expected, description: none, bad_lines: [] }
  expect parse("{text}{line_end}{body}.")
    == Metadata { fields: expected, description: "{body}.", bad_lines: [] }
}
