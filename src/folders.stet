// Reads the folder that a release is made from: release.json, docs.zip and the files in dist/.
import codec
import io
import json { Json }
import sha256 { Sha256 }
import ./archives
import ./core_metadata { Metadata }
import ./names { FileName, Platform }
import ./promises { Promise }
import ./releases { File, Release, Target }
import ./stops { Stop }
import ./tars
import ./wheels
import ./zips

pub data Folder { path: Path, release: Release, docs: Archive }
pub data Archive { path: Path, size: Size, sha256: Text }

// A folder without its dist/.
pub data DocsFolder { target: Target, promised: List<Platform>, docs: Archive }

// What a release's documentation is put up from.
pub type Origin = full(Folder) | without_dist(DocsFolder)

pub fn Origin.target(self) -> Target {
  match self {
    :full(folder) => folder.release.target
    :without_dist(folder) => folder.target
  }
}

pub fn Origin.docs(self) -> Archive {
  match self {
    :full(folder) => folder.docs
    :without_dist(folder) => folder.docs
  }
}

data Manifest is Json {
  project: Text,
  version: Text,
  platforms: List<Text>,
  metadata: Promise = Promise {},
}

// No file was refused. Each one that the folder has was unpacked, and has the metadata found there.
pub spec fn is_checked(folder: Folder) -> Bool {
  read_file never failed and unpack_docs returned _ and every file in folder.release.files {
    any unpack(_, name, says) returned found {
      name == file.name and says == file.says and found == file.metadata
    }
  }
}

pub fn read(path: Path) -> Folder fails Stop {
  claim if succeeds { is_checked(result) }
  claim if fails Stop(stop) { stop.outcome is :not_ready }

  as_not_ready(() => read_parts(path))
}

// Checks release.json and docs.zip as `read` does, and never looks at dist/.
pub fn read_without_dist(path: Path) -> DocsFolder fails Stop {
  claim if succeeds { unpack_docs returned _ }
  claim if fails Stop(stop) { stop.outcome is :not_ready }

  as_not_ready(() => {
    (target, promised, _) = read_manifest(path)
    var reasons = List<Text>()
    if promised.is_empty() { reasons.push("{releases.Problem.nothing_promised}") }
    docs = noting(edit reasons, () => read_docs("{path}/docs.zip"))
    if reasons.is_empty() and docs is some(bundle) {
      return DocsFolder { target, promised, docs: bundle }
    }

    fail BadFiles { reasons }
  })
}

fn as_not_ready<T>(step: fn() -> T fails Mistake | BadFiles | io.Error | json.Error) -> T
    fails Stop {
  step() catch e {
    reasons: List<Text> = match e {
      Mistake(mistake) => [mistake.reason]
      BadFiles(bad) => bad.reasons
      io.Error(problem) => ["{problem}"]
      json.Error(problem) => ["release.json: {problem}"]
    }

    fail Stop { outcome: :not_ready, reasons }
  }
}

type Mistake { reason: Text }
type BadFiles { reasons: List<Text> }

fn Mistake.new(take reason: Text) -> Mistake { Mistake { reason } }

fn read_manifest(path: Path) -> (Target, List<Platform>, Promise) {
  manifest = json.decode_strict<Manifest>(io.read("{path}/release.json"))
  project = names.project(manifest.project)
    else fail Mistake("release.json: {manifest.project} isn't a project's name")
  target = Target(project, manifest.version)
    else fail Mistake("release.json: {manifest.version} isn't a public version")
  promised = manifest.platforms.map(text => {
    names.platform(text)
      else fail Mistake("release.json: {text} isn't a platform, such as cp313-cp313-win_amd64")
  })

  (target, promised, manifest.metadata)
}

fn read_parts(path: Path) -> Folder {
  claim if succeeds { is_checked(result) }

  (target, promised, promise) = read_manifest(path)

  // Build tools and desktops leave hidden files, such as .gitignore.
  visible = io.list_names("{path}/dist").filter(name => not name.starts_with("."))
  var reasons = List<Text>(), files = List<File>()
  for name in visible {
    invariant read_file never failed or not reasons.is_empty()

    if noting(edit reasons, () => read_file("{path}/dist/{name}", name)) is some(file) {
      files.push(file)
    }
  }

  is_any_refused = files.size < visible.size
  release: Release? = releases.assemble(target, promised, files) catch unfit {
    // A file that seems to be missing may be one that was just refused.
    problems = unfit.problems.filter(
      problem => not (is_any_refused and problem is :no_build(_) | :no_source)
    )
    reasons.append(problems.map(problem => "{problem}"))
    none
  }

  reasons.append(files.flat_map(file => promise.breaches(file)))
  docs = noting(edit reasons, () => read_docs("{path}/docs.zip"))
  if reasons.is_empty() and release is some(fit) and docs is some(bundle) {
    return Folder { path, release: fit, docs: bundle }
  }

  fail BadFiles { reasons }
}

// Notes a failure and carries on, so that one run names every bad file.
fn noting<T>(edit reasons: List<Text>, step: fn() -> T fails Mistake | io.Error) -> T? {
  step() catch e {
    match e {
      Mistake(mistake) => reasons.push(mistake.reason)
      io.Error(problem) => reasons.push("{problem}")
    }

    return none
  }
}

fn read_file(path: Path, name: Str) -> File {
  says = names.parse(name) else fail Mistake("{name} isn't named like a wheel or a source bundle")
  (archive, metadata) = read_archive(path, name, file => unpack(file, name, says))
  File(name, says, archive.size, archive.sha256, metadata)
}

fn read_docs(path: Path) -> Archive { read_archive(path, "docs.zip", file => unpack_docs(file)).0 }

fn read_archive<T: Owned>(
  path: Path,
  name: Str,
  inspect: fn(
    io.File,
  ) -> T fails zips.Flaw | tars.Flaw | wheels.Mismatch | archives.Unreadable | io.Error,
) -> (Archive, T) {
  file = io.open(path)

  // The hash has to be of the bytes that were unpacked.
  file.fail_if_changed(() => {
    found = inspect(file) catch e {
      if e is io.Error(problem) { fail problem }
      fail Mistake("{name} {e}")
    }

    (Archive { path, size: file.size(), sha256: hash(file) }, found)
  })
}

fn unpack_docs(file: io.File) {
  claim if succeeds { zips.check returned _ }

  _ = zips.check(file)
}

fn unpack(file: io.File, name: Str, says: FileName) -> Metadata {
  claim if succeeds {
    if name.ends_with(".tar.gz") {
      archives.read_source_tar returned result
    } else if says.kind is :source {
      zips.check returned _ and archives.read_source_zip returned result
    } else {
      zips.check returned _
        and wheels.check(says: says) returned _
        and archives.read_wheel returned result
    }
  }

  if name.ends_with(".tar.gz") { return archives.read_source_tar(file) }

  entries = zips.check(file)
  match says.kind {
    :source => archives.read_source_zip(file, entries)
    :build(_) => archives.read_wheel(file, entries, wheels.check(file, entries, says))
  }
}

fn hash(file: io.File) -> Text {
  var hasher = Sha256.new()
  file.read_with(chunk => hasher.add(chunk))
  codec.hex(hasher.digest())
}

// ## Reading a file again, to send it

// Gives the bytes that were checked, or else fails before it gives the last of them.
pub type Contents { opened: io.File, size: Size, sha256: Text, hasher: Sha256 = Sha256.new() }

pub fn Folder.open(self, file: File) -> Contents {
  Contents { opened: io.open("{@path}/dist/{file.name}"), size: file.size, sha256: file.sha256 }
}

pub fn Archive.open(self) -> Contents {
  Contents { opened: io.open(@path), size: @size, sha256: @sha256 }
}

pub fn Contents.next(edit self, edit at: Size) -> List<u8>? {
  if at == @size { return none }
  chunk = @opened.next_at(edit at) else fail @opened.error(:changed)
  @hasher.add(chunk)
  if at >= @size and codec.hex(@hasher.digest()) != @sha256 { fail @opened.error(:changed) }
  chunk
}
