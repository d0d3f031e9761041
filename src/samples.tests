// Values that the tests of several modules share.
import gzip
import ./core_metadata
import ./names
import ./packing
import ./releases { File, Release, Target }
import ./verdicts { Listed }
import ./versions { Version }

pub const linux = "numlib-2.1.0-cp313-cp313-manylinux_2_28_x86_64.whl"
pub const windows = "numlib-2.1.0-cp313-cp313-win_amd64.whl"
pub const source = "numlib-2.1.0.tar.gz"
pub const promised: List<Text> = ["cp313-cp313-manylinux_2_28_x86_64", "cp313-cp313-win_amd64"]
pub const macos = "cp313-cp313-macosx_14_0_arm64"  // a platform that isn't promised

pub fn version(text: Str) -> Version { versions.parse(text) else panic("not a version") }

pub fn target(spelling: Str) -> Target { Target("numlib", spelling) else panic("not a version") }

pub fn file(name: Str) -> File { file_saying(name, metadata(name)) }

pub fn file_saying(name: Str, text: Str) -> File {
  says = names.parse(name) else panic("not a release's file")
  File(name, says, 1, "hash of {name}", core_metadata.parse(text))
}

// How the index lists `file(name)`.
pub fn listed(name: Str) -> Listed {
  ours = file(name)
  Listed {
    name,
    version: ours.says.version,
    kind: ours.says.kind,
    sha256: ours.sha256,
    is_marked: false,
  }
}

// Assembles numlib 2.1.0.
pub fn assemble(platforms: [Text], files: [Str]) -> Release {
  parsed = platforms.map(text => names.platform(text) else panic("not a platform"))
  releases.assemble(target("2.1.0"), parsed, files.map(name => file(name)))
}

// The fields that every file needs.
pub const identity = "Metadata-Version: 2.4\nName: numlib\nVersion: 2.1.0\n"

pub const python = "Requires-Python: >=3.13\n"

// Metadata with a continued value, repeated fields and a description.
pub const full_metadata = identity
  + "Summary: Fast sums\n"
  + "License: Copyright the numlib authors.\n        \n        Terms: use it freely.\n"
  + "Classifier: Topic :: Scientific/Engineering\n"
  + "Project-URL: Source, https://numlib.example/source\n"
  + "Classifier: Typing :: Typed\n"
  + "Requires-Python: >=3.13\n"
  + "Requires-Dist: blas>=1\n"
  + "Requires-Dist: pytest; extra == \"test\"\n"
  + "Description-Content-Type: text/markdown\n"
  + "\n# numlib\n\nVersion: 9.9 is a long way off.{"\n".repeat(110)}"

// Returns metadata that passes for a file of this name.
pub fn metadata(name: Str) -> Text {
  parts = name.trim_suffix(".tar.gz").trim_suffix(".zip").split('-').list()
  "Metadata-Version: 2.4\nName: {parts[0]}\nVersion: {parts[1]}\n"
    + "Requires-Python: >=3.13\nRequires-Dist: blas\nRequires-Dist: lapack\n"
}

// Returns bytes that pass for a file of this name. Files of another `edition` have other bytes.
pub fn contents(name: Str, edition: Str = "first") -> List<u8> {
  if names.parse(name) is none { return packing.zip([("text", "{name}, {edition} edition")]) }
  saying(name, metadata(name), edition)
}

// Changes one letter of a stored entry, and leaves the zip's records as they were.
pub fn damaged(name: Str) -> List<u8> { contents(name).replace("edition", "editiom") }

// Returns a wheel or a source bundle that has this metadata.
pub fn saying(name: Str, text: Str, edition: Str = "first") -> List<u8> {
  var files: List<(Text, Text)> = [("text", "{name}, {edition} edition")]
  if name.strip_suffix(".whl") is some(stem) {
    parts = stem.split('-').list()
    folder = "{parts[0]}-{parts[1]}.dist-info"
    files.push(("{folder}/WHEEL", "Tag: {parts.last_items(3).join("-")}\n"))
    files.push(("{folder}/METADATA", text))
  } else {
    files.push(("numlib/PKG-INFO", text))
  }

  if name.ends_with(".tar.gz") { gzip.compress(packing.tar(files)) } else { packing.zip(files) }
}
