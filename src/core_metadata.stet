// What a file says about itself, in a wheel's METADATA or a source bundle's PKG-INFO.
import ./names { FileName }
import ./versions

pub const max_bytes = 10_000_000

pub data Metadata {
  fields: List<Field>,
  description: Text?,
  bad_lines: List<Text>,  // these are kept so that one run can name them with the other faults
}

// `name` is the upload form's name for the field, and `spelling` is the file's.
pub data Field { name: Text, spelling: Text, value: Text }

pub fn Metadata.values(self, name: Str) -> List<Text> {
  @fields.filter(field => field.name == name).map(field => field.value)
}

// ## Reading

pub fn parse(text: Str) -> Metadata {
  claim never panics
  claim terminates

  var fields = List<Field>(), bad_lines = List<Text>(), rest = text
  while not rest.is_empty() {
    decreases rest.size

    if (rest.strip_prefix("\n") else rest.strip_prefix("\r\n")) is some(body) {
      return Metadata { fields, description: if body.is_blank() { none } else { body }, bad_lines }
    }

    (line, after) = cut_line(rest)
    if parse_field(line) is some(field) { fields.push(field) } else { bad_lines.push(line) }
    rest = after
  }

  Metadata { fields, description: none, bad_lines }
}

// Returns the first line with any that continue it, and what follows their last line end.
fn cut_line(text: Str) -> (Str, Str) {
  for at, c in text.bytes {
    if c == '\n' and text.get(at + 1) is not some(' ' | '\t') {
      return (text[..at].trim_suffix("\r"), text[at + 1..])
    }
  }

  (text, "")
}

const name_characters = ascii_set_where(c => c.is_letter() or c.is_digit() or c == '-')

fn parse_field(line: Str) -> Field? {
  (spelling, some(rest)) = line.cut(':') else return none
  if spelling.is_empty() or spelling.skip(0, name_characters) < spelling.size { return none }
  Field { name: form_name(spelling), spelling, value: rest[rest.skip(0, " ")..] }
}

fn form_name(spelling: Str) -> Text {
  lower = spelling.lower_ascii()
  match lower {
    "classifier" => "classifiers"
    "project-url" => "project_urls"
    else => lower.replace("-", "_")
  }
}

// ## Checking

// The metadata is of the project and version in the file's name, and can be sent as it stands.
pub spec fn is_valid(metadata: Metadata, says: FileName) -> Bool {
  fields = metadata.fields
  metadata.bad_lines.is_empty()
    and fields.count(field => field.name == "metadata_version") == 1
    and fields.count(field => field.name == "name") == 1
    and fields.count(field => field.name == "version") == 1
    and fields.count(field => field.name == "requires_python") <= 1
    and every field in fields {
      (if field.name == "name" { names.project(field.value) == says.project })
        and (if field.name == "version" { versions.parse(field.value) == says.version })
        and (if field.name == "description" { metadata.description is none })
        and not is_reserved(field.name)
    }
}

// The index takes the file's other hashes from the form too, and `_charset_` says how to read it.
fn is_reserved(name: Str) -> Bool {
  name is "protocol_version" | "filetype" | "pyversion" | "content" | "sha256_digest" | "md5_digest"
    | "blake2_256_digest" | "_charset_"
}

pub type Fault =
  | bad_line(Text)
  | missing(Text)
  | repeated(Text)
  | other_release(Field)
  | reserved(Field)
  | two_descriptions

// This follows the file's name in a sentence.
pub Fault is Shown {
  fn text(self) -> Text {
    match self {
      :bad_line(line) => "has a line in its metadata that isn't a field: {line.first_bytes(80)}"
      :missing(spelling) => "has no {spelling} in its metadata"
      :repeated(spelling) => "has {spelling} more than once in its metadata"
      :other_release(field) => "has {field.spelling} {quoted(field.value)} in its metadata,"
        + " which doesn't match the file's name"
      :reserved(field) => "has {field.spelling} in its metadata, a name that the upload form needs"
      :two_descriptions => "has a Description field in its metadata, and a description after it"
    }
  }
}

pub fn Metadata.faults(self, says: FileName) -> List<Fault> {
  claim result.is_empty() == is_valid(self, says)

  var faults = @bad_lines.map(line => Fault.bad_line(line))
  faults.append(@count_faults("Metadata-Version", "metadata_version", least: 1))
  faults.append(@count_faults("Name", "name", least: 1))
  faults.append(@count_faults("Version", "version", least: 1))
  faults.append(@count_faults("Requires-Python", "requires_python", least: 0))
  faults.append(@fields.filter_map(field => @field_fault(field, says)))
  faults
}

fn Metadata.count_faults(self, spelling: Str, name: Str, least: Int) -> List<Fault> {
  count = @fields.count(field => field.name == name)
  if count < least { [:missing(spelling)] } else if count > 1 { [:repeated(spelling)] } else { [] }
}

fn Metadata.field_fault(self, field: Field, says: FileName) -> Fault? {
  match field.name {
    "name" if names.project(field.value) != says.project => :other_release(field)
    "version" if versions.parse(field.value) != says.version => :other_release(field)
    "description" if @description is not none => :two_descriptions
    else => if is_reserved(field.name) { :reserved(field) } else { none }
  }
}

// ## Comparing

// A second one is a fault.
pub fn Metadata.requires_python(self) -> Text? {
  claim match result {
    some(range) => any field in @fields { field.name == "requires_python" and field.value == range }
    none => every field in @fields { field.name != "requires_python" }
  }

  @fields.first_where(field => field.name == "requires_python")?.value
}

// Two values of Requires-Python agree if this is the same for both.
pub fn python_parts(range: Text?) -> List<Text>? {
  claim (result is none) == (range is none)

  without_spaces(try range).split(',').map(part => "{part}").sorted()
}

pub fn without_spaces(text: Str) -> Text { text.words().list().join("") }

// Shows a value in a message.
pub fn quoted(value: Text?) -> Text {
  if value is some(text) { "\"{text}\"" } else { "none" }
}
