// What a file's name says about it: its project, its version and the platforms that it runs on.
import ./versions { Version }

// An interpreter, its binary interface and a system, such as cp313-cp313-win_amd64.
pub data Platform { python: Text, abi: Text, system: Text }

pub Platform is Shown {
  fn text(self) -> Text { "{@python}-{@abi}-{@system}" }
}

pub type Kind = build(List<Platform>) | source
pub data FileName { project: Text, version: Version, kind: Kind }

pub fn Kind.platforms(self) -> List<Platform> {
  if self is :build(found) { found } else { [] }
}

// Returns the one spelling that an index uses for a project, or none if it can't be a project's.
pub fn project(text: Str) -> Text? {
  if not is_made_of(text, "-_.") or text.trim_chars(separators) != text { return none }
  text.lower_ascii().split_in(separators).filter(word => not word.is_empty()).join("-")
}

const separators = ascii_set("-_.")

// Reads the name of exactly one platform.
pub fn platform(text: Str) -> Platform? {
  [only] = try tag(text) else return none
  only
}

// Reads platforms that are written as at the end of a wheel's name.
pub fn tag(text: Str) -> List<Platform>? {
  [pythons, abis, systems] = text.split('-').list() else return none
  platforms(pythons, abis, systems)
}

pub spec fn reads_as(name: Str, says: FileName) -> Bool {
  opaque
  parse(name) is some(found) and found == says
}

// Reads the name of a wheel or of a source bundle.
pub fn parse(name: Str) -> FileName? {
  claim never panics
  claim terminates
  claim if result is some(says) {
    match says.kind {
      :build(_) => name.ends_with(".whl")
      :source => name.ends_with(".tar.gz") or name.ends_with(".zip")
    }
  }

  if not is_made_of(name, "-_.!") { return none }
  if name.strip_suffix(".whl") is some(stem) { return parse_wheel(stem) }

  (before, version) = (try source_stem(name)).cut_last('-')
  FileName { project: try project(before), version: try versions.parse(try version), kind: :source }
}

// Reads a name in this project's listing. An old source bundle may have a dash in its version, so
// numlib-1.0-3.tar.gz is a post-release of 1.0 there, and not version 3.
pub fn parse_listed(name: Str, listed_project: Str) -> FileName? {
  claim never panics
  claim terminates

  // A release's own files are read just as they were in its folder.
  claim if parse(name) is some(says) and says.project == listed_project { result == says }

  plain = parse(name)
  if plain?.project == listed_project { return plain }

  stem = source_stem(name) else return plain
  spelling = after_project(stem, listed_project) else return plain
  FileName { project: listed_project, version: try versions.parse(spelling), kind: :source }
}

// Says whether a text such as NumLib-2.1 is this file's project and version, in any spelling.
pub fn is_release(text: Str, says: FileName) -> Bool {
  after_project(text, says.project) is some(spelling) and versions.parse(spelling) == says.version
}

// Returns what follows the project's name and a dash. Either may have more dashes in it.
fn after_project(text: Str, name: Str) -> Str? {
  for at, c in text.bytes {
    if c == '-' and project(text[..at]) == name { return text[at + 1..] }
  }

  none
}

fn source_stem(name: Str) -> Str? { name.strip_suffix(".tar.gz") else name.strip_suffix(".zip") }

fn parse_wheel(stem: Str) -> FileName? {
  // The project and the version are its first two parts, and its platforms the last three.
  claim if result is some(says) {
    fields = stem.split('-').list()
    end = fields.size
    5 <= end <= 6
      and project(fields[0]) == says.project
      and versions.parse(fields[1]) == says.version
      and says.kind is :build(found)
      and platforms(fields[end - 3], fields[end - 2], fields[end - 1]) == found
  }

  var parts = stem.split('-').list()

  // A build number may follow the version. It doesn't change where the wheel runs.
  if parts.size == 6 and parts[2].get(0) is some('0'..='9') { _ = parts.remove(2) }
  [name, version, pythons, abis, systems] = parts else return none
  FileName {
    project: try project(name),
    version: try versions.parse(version),
    kind: :build(try platforms(pythons, abis, systems)),
  }
}

// Each part may list several choices with dots between them, and stands for every combination.
fn platforms(pythons: Str, abis: Str, systems: Str) -> List<Platform>? {
  var found = List<Platform>()
  for python in pythons.lower_ascii().split('.') {
    for abi in abis.lower_ascii().split('.') {
      for system in systems.lower_ascii().split('.') {
        if not [python, abi, system].all(part => is_made_of(part, "_")) { return none }
        found.push_unique(Platform { python, abi, system: modern_name(system) })
      }
    }
  }

  found
}

// Three Linux systems have an older name too (PEP 600), which mustn't hide a second build of one.
fn modern_name(system: Str) -> Text {
  (family, some(processor)) = system.cut('_') else return system
  match family {
    "manylinux1" => "manylinux_2_5_{processor}"
    "manylinux2010" => "manylinux_2_12_{processor}"
    "manylinux2014" => "manylinux_2_17_{processor}"
    else => system
  }
}

fn is_made_of(text: Str, punctuation: Str) -> Bool {
  text.size > 0 and text.bytes.all(c => c.is_letter() or c.is_digit() or punctuation.bytes.has(c))
}
