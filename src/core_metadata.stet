// What a file says about itself, in a wheel's METADATA or a source bundle's PKG-INFO.

pub const max_bytes = 10_000_000

pub data Metadata {
  fields: List<Field>,
  description: Text?,
  bad_lines: List<Text>,  // these are kept so that one run can name them with the other faults
}

// `name` is the upload form's name for the field, and `spelling` is the file's.
pub data Field { name: Text, spelling: Text, value: Text }

pub fn parse(text: Str) -> Metadata {
  claim never panics
  claim terminates

  var fields = List<Field>(), bad_lines = List<Text>(), rest = text
  while not rest.is_empty() {
    decreases rest.size

    if (rest.strip_prefix("\n") else rest.strip_prefix("\r\n")) is some(body) {
      return Metadata { fields, description: if body.is_blank() { none } else { body }, bad_lines }
    }

    (line, after) = cut_line(rest)
    if parse_field(line) is some(field) { fields.push(field) } else { bad_lines.push(line) }
    rest = after
  }

  Metadata { fields, description: none, bad_lines }
}

// Returns the first line with any that continue it, and what follows their last line end.
fn cut_line(text: Str) -> (Str, Str) {
  for at, c in text.bytes {
    if c == '\n' and text.get(at + 1) is not some(' ' | '\t') {
      return (text[..at].trim_suffix("\r"), text[at + 1..])
    }
  }

  (text, "")
}

const name_characters = ascii_set_where(c => c.is_letter() or c.is_digit() or c == '-')

fn parse_field(line: Str) -> Field? {
  (spelling, some(rest)) = line.cut(':') else return none
  if spelling.is_empty() or spelling.skip(0, name_characters) < spelling.size { return none }
  Field { name: form_name(spelling), spelling, value: rest[rest.skip(0, " ")..] }
}

fn form_name(spelling: Str) -> Text {
  lower = spelling.lower_ascii()
  match lower {
    "classifier" => "classifiers"
    "project-url" => "project_urls"
    else => lower.replace("-", "_")
  }
}
