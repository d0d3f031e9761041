// A release that's fit to upload. Only `assemble` makes one, and every upload needs one.
import ./core_metadata { Metadata }
import ./names { FileName, Platform }
import ./versions { Version }

// Which release is meant. `spelling` is the version as its author wrote it.
pub type Target {
  pub readonly project: Text,
  pub readonly version: Version,
  pub readonly spelling: Text,
}
  // The rules go by `version`, and the servers are sent `spelling`.
  claim versions.reads_as(@spelling, @version)

// Returns none unless the spelling is a public version's.
pub fn Target.new(take project: Text, spelling: Str) -> Target? {
  Target { project, version: try versions.parse(spelling), spelling }
}

pub Target is Shown {
  fn text(self) -> Text { "{@project} {@spelling}" }
}

// A file on this machine. `sha256` is in lower-case hex.
pub type File {
  pub readonly name: Text,
  pub readonly says: FileName,
  pub readonly size: Size,
  pub readonly sha256: Text,
  pub readonly metadata: Frozen<Metadata>,  // it may be large, and files are often copied
}
  // The rules go by `says`, and the index and its installers by `name`.
  claim names.reads_as(@name, @says)

pub fn File.new(
  take name: Text,
  take says: FileName,
  size: Size,
  take sha256: Text,
  take metadata: Metadata,
) -> File {
  proved require names.reads_as(name, says)

  File { name, says, size, sha256, metadata: Frozen.of(metadata) }
}

pub fn File.is_source(self) -> Bool { @says.kind is :source }

pub fn File.runs_on(self, platform: Platform) -> Bool {
  @says.kind is :build(platforms) and platforms.has(platform)
}

pub fn File.belongs_to(self, target: Target) -> Bool {
  @says.project == target.project and @says.version == target.version
}

fn File.python_parts(self) -> List<Text>? {
  core_metadata.python_parts(@metadata.requires_python())
}

pub type Release {
  pub readonly target: Target,
  pub readonly promised: List<Platform>,
  pub readonly files: List<File>,
}
  claim is_fit(@target, @promised, @files)

pub spec fn is_fit(target: Target, promised: [Platform], files: [File]) -> Bool {
  promised.size > 0
    and (every platform in promised { files.count(file => is_build_for(file, platform)) == 1 })
    and files.count(file => file.says.kind is :source) == 1
    and agree_on_python(files)
    and every file in files {
      file.says.project == target.project
        and file.says.version == target.version
        and core_metadata.is_valid(file.metadata, file.says)
        and (file.says.kind is :source or any platform in promised { is_build_for(file, platform) })
    }
}

spec fn agree_on_python(files: [File]) -> Bool {
  every a in files {
    every b in files { a.python_parts() == b.python_parts() }
  }
}

spec fn is_build_for(file: File, platform: Platform) -> Bool {
  file.says.kind is :build(platforms) and any listed in platforms { listed == platform }
}

pub type Problem =
  | nothing_promised
  | no_build(Platform)
  | several_builds(Platform, List<Text>)
  | no_source
  | several_sources(List<Text>)
  | other_release(Text)
  | not_promised(Text)
  | bad_metadata(Text, core_metadata.Fault)
  | several_pythons(List<(Text?, List<Text>)>)  // each value, with its files

pub Problem is Shown {
  fn text(self) -> Text {
    match self {
      :nothing_promised => "no platform is promised"
      :no_build(platform) => "{platform} has no build"
      :several_builds(platform, files) => "{platform} has several builds: {files.join(", ")}"
      :no_source => "there's no source bundle"
      :several_sources(files) => "there are several source bundles: {files.join(", ")}"
      :other_release(file) => "{file} is of another project or version"
      :not_promised(file) => "{file} isn't for any promised platform"
      :bad_metadata(file, fault) => "{file} {fault}"
      :several_pythons(groups) => "the files disagree on Requires-Python:"
        + groups
          .map(((range, files)) => "\n  {core_metadata.quoted(range)} in {files.join(", ")}")
          .join("")
    }
  }
}

pub data Unfit { problems: List<Problem> }

// Fails with every problem at once, since each round of builds can take hours.
pub fn assemble(
  take target: Target,
  take promised: List<Platform>,
  take files: List<File>,
) -> Release {
  claim succeeds == is_fit(target, promised, files)
  claim if succeeds {
    result.target == target and result.promised == promised and result.files == files
  }

  var problems = List<Problem>()
  if promised.is_empty() { problems.push(:nothing_promised) }
  problems.append(promised.filter_map(platform => coverage_problem(platform, files)))
  if source_problem(files) is some(problem) { problems.push(problem) }
  problems.append(files.filter_map(file => file_problem(file, target, promised)))
  problems.append(metadata_problems(files))
  if python_problem(files) is some(problem) { problems.push(problem) }
  if not problems.is_empty() { fail Unfit { problems } }

  Release { target, promised, files }
}

fn coverage_problem(platform: Platform, files: [File]) -> Problem? {
  match files.count(file => file.runs_on(platform)) {
    0 => :no_build(platform)
    1 => none
    else => :several_builds(platform, names_of(files.filter(file => file.runs_on(platform))))
  }
}

fn source_problem(files: [File]) -> Problem? {
  match files.count(file => file.is_source()) {
    0 => :no_source
    1 => none
    else => :several_sources(names_of(files.filter(file => file.is_source())))
  }
}

fn file_problem(file: File, target: Target, promised: [Platform]) -> Problem? {
  if not file.belongs_to(target) { return :other_release(file.name) }
  if file.is_source() or promised.any(platform => file.runs_on(platform)) { return none }
  :not_promised(file.name)
}

fn metadata_problems(files: [File]) -> List<Problem> {
  claim result.is_empty()
    == every file in files { core_metadata.is_valid(file.metadata, file.says) }

  files.flat_map(file => {
    file.metadata.faults(file.says).map(fault => Problem.bad_metadata(file.name, fault))
  })
}

// The index keeps only the first file's, and shows it for all of them.
fn python_problem(files: [File]) -> Problem? {
  claim (result is none) == agree_on_python(files)

  first = (try files.first()).python_parts()
  if files.all(file => file.python_parts() == first) { return none }

  groups = files.group_by(file => file.metadata.requires_python())
  :several_pythons(groups.map((range, group) => (range, names_of(group))))
}

fn names_of(files: [File]) -> List<Text> { files.map(file => file.name) }
