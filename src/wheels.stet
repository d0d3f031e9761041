// Compares what a wheel says inside with what its name says.
import io
import ./names { FileName, Platform }
import ./zips { Entry }

pub type Mismatch =
  | no_folder
  | several_folders(List<Text>)
  | other_release(Text)
  | not_one_wheel_file(Text)
  | untagged(List<Platform>)

// This follows the wheel's name in a sentence.
pub Mismatch is Shown {
  fn text(self) -> Text {
    match self {
      :no_folder => "has no .dist-info folder at its top"
      :several_folders(folders) => "has several .dist-info folders: {folders.join(", ")}"
      :other_release(folder) => "has {folder}, which doesn't match its name"
      :not_one_wheel_file(folder) => "doesn't have exactly one WHEEL file in {folder}"
      :untagged(platforms) =>
        "has no Tag line for {platforms.map(platform => "{platform}").join(", ")} in its WHEEL file"
    }
  }
}

// Returns the name of its .dist-info folder.
pub fn check(file: io.File, entries: [Entry], says: FileName) -> Text {
  folder = info_folder(entries)
  if not names.is_release(folder.trim_suffix(".dist-info"), says) {
    fail Mismatch.other_release(folder)
  }

  [entry] = entries.filter(entry => entry.name() == "{folder}/WHEEL")
    else fail Mismatch.not_one_wheel_file(folder)
  tagged = tags(entry.contents(file).utf8_lossy())
  untagged = says.kind.platforms().filter(platform => not tagged.has(platform))
  if not untagged.is_empty() { fail Mismatch.untagged(untagged) }
  folder
}

// A zip needn't have an entry for a folder, so this goes by the paths of what's in it.
fn info_folder(entries: [Entry]) -> Text {
  var folders = Set<Text>()
  for entry in entries {
    path = entry.name()
    if path.cut('/') is (top, some(_)) and top.ends_with(".dist-info") { folders.add(top) }
  }

  match folders.keys() {
    [] => fail Mismatch.no_folder
    [only] => only
    else => fail Mismatch.several_folders(folders.keys())
  }
}

// A line that can't be read covers nothing.
fn tags(wheel_file: Str) -> List<Platform> {
  wheel_file.lines().filter_map(line => names.tag((try line.strip_prefix("Tag:")).trim())).join([])
}
