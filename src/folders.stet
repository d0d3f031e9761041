// Reads the folder that a release is made from: release.json, docs.zip and the files in dist/.
import codec
import gzip
import io
import json { Json }
import sha256 { Sha256 }
import system
import ./names { FileName }
import ./releases { File, Release, Target }
import ./stops { Stop }
import ./wheels
import ./zips

pub data Folder { path: Path, release: Release, metadata: Metadata, docs: Archive }
pub data Archive { size: Size, sha256: Text }

// What the index shows of a release, and what installers go by when they choose one.
pub data Metadata is Json {
  summary: Text? = none,
  requires_python: Text? = none,
  requires_dist: List<Text> = [],
}

data Manifest is Json {
  project: Text,
  version: Text,
  platforms: List<Text>,
  metadata: Metadata = Metadata {},
}

// No file was refused, and each one that the folder has was unpacked.
pub spec fn is_checked(folder: Folder) -> Bool {
  read_file never failed
    and unpack(name: "docs.zip") returned _
    and every file in folder.release.files { unpack(name: file.name, says: file.says) returned _ }
}

pub fn read(path: Path) -> Folder fails Stop {
  claim if succeeds { is_checked(result) }
  claim if fails Stop(stop) { stop.outcome is :not_ready }

  read_parts(path) catch e {
    reasons: List<Text> = match e {
      Mistake(mistake) => [mistake.reason]
      BadFiles(bad) => bad.reasons
      io.Error(problem) => ["{problem}"]
      json.Error(problem) => ["release.json: {problem}"]
    }

    fail Stop { outcome: :not_ready, reasons }
  }
}

type Mistake { reason: Text }
type BadFiles { reasons: List<Text> }

fn Mistake.new(take reason: Text) -> Mistake { Mistake { reason } }

fn read_parts(path: Path) -> Folder {
  claim if succeeds { is_checked(result) }

  manifest = json.decode_strict<Manifest>(io.read("{path}/release.json"))
  project = names.project(manifest.project)
    else fail Mistake("release.json: {manifest.project} isn't a project's name")
  target = Target(project, manifest.version)
    else fail Mistake("release.json: {manifest.version} isn't a public version")
  promised = manifest.platforms.map(text => {
    names.platform(text)
      else fail Mistake("release.json: {text} isn't a platform, such as cp313-cp313-win_amd64")
  })

  // Build tools and desktops leave hidden files, such as .gitignore.
  visible = io.list_names("{path}/dist").filter(name => not name.starts_with("."))
  var reasons = List<Text>(), files = List<File>()
  for name in visible {
    invariant read_file never failed or not reasons.is_empty()

    if noting(edit reasons, () => read_file("{path}/dist/{name}", name)) is some(file) {
      files.push(file)
    }
  }

  is_any_refused = files.size < visible.size
  release: Release? = releases.assemble(target, promised, files) catch unfit {
    // A file that seems to be missing may be one that was just refused.
    problems = unfit.problems.filter(
      problem => not (is_any_refused and problem is :no_build(_) | :no_source)
    )
    reasons.append(problems.map(problem => "{problem}"))
    none
  }

  docs = noting(edit reasons, () => read_archive("{path}/docs.zip", "docs.zip", none))
  if reasons.is_empty() and release is some(fit) and docs is some(bundle) {
    return Folder { path, release: fit, metadata: manifest.metadata, docs: bundle }
  }

  fail BadFiles { reasons }
}

// Notes a failure and carries on, so that one run names every bad file.
fn noting<T>(edit reasons: List<Text>, step: fn() -> T fails Mistake | io.Error) -> T? {
  step() catch e {
    match e {
      Mistake(mistake) => reasons.push(mistake.reason)
      io.Error(problem) => reasons.push("{problem}")
    }

    return none
  }
}

fn read_file(path: Path, name: Str) -> File {
  says = names.parse(name) else fail Mistake("{name} isn't named like a wheel or a source bundle")
  archive = read_archive(path, name, says)
  File(name, says, archive.size, archive.sha256)
}

// Only docs.zip has a name that says nothing.
fn read_archive(path: Path, name: Str, says: FileName?) -> Archive {
  file = io.open(path)

  // The hash has to be of the bytes that were unpacked.
  file.fail_if_changed(() => {
    unpack(file, name, says) catch zips.Flaw(flaw) { fail Mistake("{name} {flaw}") }
    Archive { size: file.size(), sha256: hash(file) }
  })
}

fn unpack(file: io.File, name: Str, says: FileName?) {
  claim if succeeds {
    if name.ends_with(".tar.gz") {
      is_whole_gzip returned true
    } else {
      zips.check returned _
        and if says is some(wheel) and wheel.kind is :build(_) {
          wheels.check(says: wheel) returned _
        }
    }
  }

  if name.ends_with(".tar.gz") {
    if not is_whole_gzip(file) { fail Mistake("{name} isn't an archive, or is cut short") }
    return
  }

  entries = zips.check(file)
  if says is some(wheel) and wheel.kind is :build(_) {
    wheels.check(file, entries, wheel) catch wheels.Mismatch(mismatch) {
      fail Mistake("{name} {mismatch}")
    }
  }
}

fn hash(file: io.File) -> Text {
  var hasher = Sha256.new()
  file.read_with(chunk => hasher.add(chunk))
  codec.hex(hasher.digest())
}

// Nothing marks the end of a gzip file, so only unpacking it shows a broken download.
fn is_whole_gzip(file: io.File) -> Bool {
  var unpacker = gzip.Decompressor.new(:gzip, system.no_limit), at: Size = 0
  loop {
    chunk = unpacker.next(() => file.next_at(edit at)) catch gzip.Error(_) { return false }
    if chunk is none { return true }
  }
}

// ## Reading a file again, to send it

// Gives the bytes that were checked, or else fails before it gives the last of them.
pub type Contents { opened: io.File, size: Size, sha256: Text, hasher: Sha256 = Sha256.new() }

pub fn Folder.open(self, file: File) -> Contents {
  Contents { opened: io.open("{@path}/dist/{file.name}"), size: file.size, sha256: file.sha256 }
}

pub fn Folder.open_docs(self) -> Contents {
  Contents { opened: io.open("{@path}/docs.zip"), size: @docs.size, sha256: @docs.sha256 }
}

pub fn Contents.next(edit self, edit at: Size) -> List<u8>? {
  if at == @size { return none }
  chunk = @opened.next_at(edit at) else fail @opened.error(:changed)
  @hasher.add(chunk)
  if at >= @size and codec.hex(@hasher.digest()) != @sha256 { fail @opened.error(:changed) }
  chunk
}
