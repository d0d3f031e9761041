// Reads the folder that a release is made from: release.json, docs.zip and the files in dist/.
import codec
import gzip
import io
import json { Json }
import sha256 { Sha256 }
import system
import ./names
import ./releases { File, Release, Target }
import ./stops { Stop }

pub data Folder { path: Path, release: Release, metadata: Metadata, docs: Archive }
pub data Archive { size: Size, sha256: Text }

// What the index shows of a release, and what installers go by when they choose one.
pub data Metadata is Json {
  summary: Text? = none,
  requires_python: Text? = none,
  requires_dist: List<Text> = [],
}

data Manifest is Json {
  project: Text,
  version: Text,
  platforms: List<Text>,
  metadata: Metadata = Metadata {},
}

pub fn read(path: Path) -> Folder fails Stop {
  claim if fails Stop(stop) { stop.outcome is :not_ready }

  read_parts(path) catch e {
    reasons: List<Text> = match e {
      Mistake(mistake) => [mistake.reason]
      io.Error(problem) => ["{problem}"]
      json.Error(problem) => ["release.json: {problem}"]
      releases.Unfit(unfit) => unfit.problems.map(problem => "{problem}")
    }

    fail Stop { outcome: :not_ready, reasons }
  }
}

type Mistake { reason: Text }

fn Mistake.new(take reason: Text) -> Mistake { Mistake { reason } }

fn read_parts(path: Path) -> Folder {
  manifest = json.decode_strict<Manifest>(io.read("{path}/release.json"))
  project = names.project(manifest.project)
    else fail Mistake("release.json: {manifest.project} isn't a project's name")
  target = Target(project, manifest.version)
    else fail Mistake("release.json: {manifest.version} isn't a public version")
  promised = manifest.platforms.map(text => {
    names.platform(text)
      else fail Mistake("release.json: {text} isn't a platform, such as cp313-cp313-win_amd64")
  })

  // Build tools and desktops leave hidden files, such as .gitignore.
  visible = io.list_names("{path}/dist").filter(name => not name.starts_with("."))
  files = visible.map(name => read_file("{path}/dist/{name}", name))
  release = releases.assemble(target, promised, files)
  docs = read_archive("{path}/docs.zip", "docs.zip")
  Folder { path, release, metadata: manifest.metadata, docs }
}

fn read_file(path: Path, name: Str) -> File {
  says = names.parse(name) else fail Mistake("{name} isn't named like a wheel or a source bundle")
  archive = read_archive(path, name)
  File(name, says, archive.size, archive.sha256)
}

fn read_archive(path: Path, name: Str) -> Archive {
  file = io.open(path)
  is_whole = if name.ends_with(".tar.gz") { is_whole_gzip(file) } else { ends_like_zip(file) }
  if not is_whole { fail Mistake("{name} isn't an archive, or is cut short") }

  Archive { size: file.size(), sha256: hash(file) }
}

fn hash(file: io.File) -> Text {
  var hasher = Sha256.new()
  file.read_with(chunk => hasher.add(chunk))
  codec.hex(hasher.digest())
}

// Nothing marks the end of a gzip file, so only unpacking it shows a broken download.
fn is_whole_gzip(file: io.File) -> Bool {
  var unpacker = gzip.Decompressor.new(:gzip, system.no_limit), at: Size = 0
  loop {
    chunk = unpacker.next(() => file.next_at(edit at)) catch gzip.Error(_) { return false }
    if chunk is none { return true }
  }
}

// A zip ends with a record of 22 bytes and then a comment, so a broken download shows there.
fn ends_like_zip(file: io.File) -> Bool {
  record_size = 22
  size = file.size()
  tail_size = min(size, record_size + 0xffff)
  tail = file.read_exact(size - tail_size, tail_size) else return false
  for at in 0..tail.size {
    is_record = tail.be32(at) == 0x504b0506
    if is_record and tail.le16(at + 20) is some(comment_size) {
      if at + record_size + comment_size == tail.size { return true }
    }
  }

  false
}

// ## Reading a file again, to send it

// Gives the bytes that were checked, or else fails before it gives the last of them.
pub type Contents { opened: io.File, size: Size, sha256: Text, hasher: Sha256 = Sha256.new() }

pub fn Folder.open(self, file: File) -> Contents {
  Contents { opened: io.open("{@path}/dist/{file.name}"), size: file.size, sha256: file.sha256 }
}

pub fn Folder.open_docs(self) -> Contents {
  Contents { opened: io.open("{@path}/docs.zip"), size: @docs.size, sha256: @docs.sha256 }
}

pub fn Contents.next(edit self, edit at: Size) -> List<u8>? {
  if at == @size { return none }
  chunk = @opened.next_at(edit at) else fail @opened.error(:changed)
  @hasher.add(chunk)
  if at >= @size and codec.hex(@hasher.digest()) != @sha256 { fail @opened.error(:changed) }
  chunk
}
