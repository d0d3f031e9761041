// Finds the one metadata file in a wheel or a source bundle, and reads it.
import io
import ./core_metadata { Metadata, max_bytes }
import ./tars
import ./zips

// Each case has the metadata file's name.
pub type Unreadable =
  | missing(Text)
  | several(Text)
  | not_plain(Text)
  | too_large(Text)
  | not_utf8(Text)

// This follows the archive's name in a sentence.
pub Unreadable is Shown {
  fn text(self) -> Text {
    match self {
      :missing(name) => "has no {name}"
      :several(name) => "has more than one {name}"
      :not_plain(name) => "has a {name} that isn't a plain file"
      :too_large(name) => "has a {name} that's larger than 10 MB"
      :not_utf8(name) => "has a {name} that isn't UTF-8"
    }
  }
}

pub fn read_wheel(file: io.File, entries: [zips.Entry], info_folder: Str) -> Metadata {
  path = "{info_folder}/METADATA"
  read_only_entry(file, entries.filter(entry => entry.name() == path), path)
}

const pkg_info = "PKG-INFO in its top folder"

pub fn read_source_zip(file: io.File, entries: [zips.Entry]) -> Metadata {
  found = entries.filter(entry => is_pkg_info(entry.name()) and not entry.name().ends_with("/"))
  read_only_entry(file, found, pkg_info)
}

// Succeeds only once the whole archive has been unpacked.
pub fn read_source_tar(file: io.File) -> Metadata {
  var reader = tars.Reader.new(), contents: List<u8>? = none
  while reader.next(file) is some(entry) {
    if entry.kind is :folder or not is_pkg_info(entry.path) { continue }
    if contents is not none { fail Unreadable.several(pkg_info) }
    if entry.kind is not :file { fail Unreadable.not_plain(pkg_info) }
    if entry.size > max_bytes { fail Unreadable.too_large(pkg_info) }
    contents = reader.contents(file, entry)
  }

  decode(contents else fail Unreadable.missing(pkg_info), pkg_info)
}

// This goes by where the path is unpacked to, so that another spelling can't hide a second one.
fn is_pkg_info(path: Str) -> Bool {
  var parts = List<Str>()
  for part in path.split('/') {
    match part {
      "" | "." => {}
      ".." => _ = parts.pop() else return false
      else => parts.push(part)
    }
  }

  parts is [_, "PKG-INFO"]
}

fn read_only_entry(file: io.File, found: [zips.Entry], name: Str) -> Metadata {
  if found.is_empty() { fail Unreadable.missing(name) }
  [entry] = found else fail Unreadable.several(name)
  if entry.size() > max_bytes { fail Unreadable.too_large(name) }
  decode(entry.contents(file), name)
}

fn decode(contents: [u8], name: Str) -> Metadata {
  core_metadata.parse(contents.utf8() else fail Unreadable.not_utf8(name))
}
