// Values that the tests of several modules share.
import gzip
import ./names
import ./packing
import ./releases { File, Release, Target }
import ./verdicts { Listed }
import ./versions { Version }

pub const linux = "numlib-2.1.0-cp313-cp313-manylinux_2_28_x86_64.whl"
pub const windows = "numlib-2.1.0-cp313-cp313-win_amd64.whl"
pub const source = "numlib-2.1.0.tar.gz"
pub const promised: List<Text> = ["cp313-cp313-manylinux_2_28_x86_64", "cp313-cp313-win_amd64"]

pub fn version(text: Str) -> Version { versions.parse(text) else panic("not a version") }

pub fn target(spelling: Str) -> Target { Target("numlib", spelling) else panic("not a version") }

pub fn file(name: Str) -> File {
  says = names.parse(name) else panic("not a release's file")
  File(name, says, 1, "hash of {name}")
}

// How the index lists `file(name)`.
pub fn listed(name: Str) -> Listed {
  ours = file(name)
  Listed {
    name,
    version: ours.says.version,
    kind: ours.says.kind,
    sha256: ours.sha256,
    is_withdrawn: false,
  }
}

// Assembles numlib 2.1.0.
pub fn assemble(platforms: [Text], files: [Str]) -> Release {
  parsed = platforms.map(text => names.platform(text) else panic("not a platform"))
  releases.assemble(target("2.1.0"), parsed, files.map(name => file(name)))
}

// Returns bytes that pass for a file of this name. Files of another `edition` have other bytes.
pub fn contents(name: Str, edition: Str = "first") -> List<u8> {
  text = "{name}, {edition} edition"
  if name.ends_with(".tar.gz") { return gzip.compress(text) }

  var files: List<(Text, Text)> = [("text", text)]
  if name.strip_suffix(".whl") is some(stem) {
    parts = stem.split('-').list()
    files.push(("{parts[0]}-{parts[1]}.dist-info/WHEEL", "Tag: {parts.last_items(3).join("-")}\n"))
  }

  packing.zip(files)
}
