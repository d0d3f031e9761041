// Decides whether a release can be finished. The index's listing is the only record of what's been
// uploaded, so anyone with the same files can carry on after a failure.
import ./names { Kind, Platform }
import ./releases { File, Release, Target }
import ./versions { Version }

// A file that the index lists. `sha256` is in lower-case hex, if the index gives it. `is_marked`
// says that this file is marked as withdrawn, whatever the rest of its release is.
pub data Listed { name: Text, version: Version, kind: Kind, sha256: Text?, is_marked: Bool }

pub fn Listed.is_source(self) -> Bool { @kind is :source }

pub type Verdict =
  | finished
  | can_finish(missing: List<File>)
  | unverified(List<Listed>)     // these have no hash to compare
  | must_withdraw(List<Listed>)  // these aren't ours, and can never be replaced
  | leave_alone(List<Listed>)    // these aren't ours, but the release may be out
  | marked                       // a withdrawal has reached at least one file

// ## The rules

pub spec fn is_done(file: File, release: Release, listing: [Listed]) -> Bool {
  any listed in listing {
    listed.version == release.target.version
      and listed.name == file.name
      and listed.sha256 == file.sha256
  }
}

// All that the index has of this version is ours, byte for byte, and none of it is withdrawn.
pub spec fn is_sound(release: Release, listing: [Listed]) -> Bool {
  every listed in listing {
    if listed.version == release.target.version {
      not listed.is_marked
        and any file in release.files { file.name == listed.name and listed.sha256 == file.sha256 }
    }
  }
}

pub spec fn is_finished(release: Release, listing: [Listed]) -> Bool {
  is_sound(release, listing) and every file in release.files { is_done(file, release, listing) }
}

pub spec fn may_upload(file: File, release: Release, listing: [Listed]) -> Bool {
  is_sound(release, listing)
    and release.files.has(file)
    and not is_done(file, release, listing)
    and if file.says.kind is :source {
      every build in release.files {
        build.says.kind is :source or is_done(build, release, listing)
      }
    }
}

// The index has a file of this version that can't be any of ours.
pub spec fn is_spoiled(release: Release, listing: [Listed]) -> Bool {
  any listed in listing {
    listed.version == release.target.version and every file in release.files {
      file.name != listed.name or (listed.sha256 is some(hash) and hash != file.sha256)
    }
  }
}

// The index has a source bundle of this version, and a build for every promised platform. They may
// be anyone's.
pub spec fn is_whole(target: Target, promised: [Platform], listing: [Listed]) -> Bool {
  version = target.version
  (any listed in listing { listed.version == version and listed.kind is :source })
    and every platform in promised {
      any listed in listing {
        listed.version == version and listed.kind is :build(platforms) and platforms.has(platform)
      }
    }
}

// The index has a source bundle of this version, and a build. It can't show what was promised when
// they went up, so that may be all that the release was meant to have.
pub spec fn may_be_out(version: Version, listing: [Listed]) -> Bool {
  (any listed in listing { listed.version == version and listed.kind is :source })
    and any listed in listing { listed.version == version and listed.kind is :build(_) }
}

// ## The decision

pub fn decide(release: Release, listing: [Listed]) -> Verdict {
  claim (result is :marked) == has_marked_file(release.target.version, listing)
  claim if result is not :marked {
    (result is :must_withdraw(_) | :leave_alone(_)) == is_spoiled(release, listing)
  }

  claim if result is :must_withdraw(_) { not may_be_out(release.target.version, listing) }
  claim if result is :leave_alone(_) { may_be_out(release.target.version, listing) }

  claim (result is :finished) == is_finished(release, listing)
  claim (result is :finished | :can_finish(_)) == is_sound(release, listing)
  claim if result is :can_finish(missing) {
    (every file in missing {
      release.files.has(file) and not is_done(file, release, listing)
    }) and every file in release.files { is_done(file, release, listing) or missing.has(file) }
  }

  if has_marked_file(release.target.version, listing) { return :marked }

  present = listing.filter(listed => listed.version == release.target.version)
  foreign = present.filter(listed => not release.files.any(file => listed.may_be(file)))
  if not foreign.is_empty() {
    has_source = present.any(listed => listed.is_source())
    has_build = present.any(listed => not listed.is_source())
    return if has_source and has_build { :leave_alone(foreign) } else { :must_withdraw(foreign) }
  }

  unhashed = present.filter(listed => listed.sha256 is none)
  if not unhashed.is_empty() { return :unverified(unhashed) }

  missing = release.files.filter(file => not present.any(listed => listed.matches(file)))
  if missing.is_empty() { :finished } else { :can_finish(missing) }
}

// Names each file that the index would need, to have the release whole.
pub fn gaps(target: Target, promised: [Platform], listing: [Listed]) -> List<Text> {
  claim result.is_empty() == is_whole(target, promised, listing)

  present = listing.filter(listed => listed.version == target.version)
  var found = promised
    .filter(platform => not present.any(listed => listed.kind.platforms().has(platform)))
    .map(platform => "a build of {target} for {platform}")
  if not present.any(listed => listed.is_source()) { found.push("a source bundle of {target}") }
  found
}

// An index marks each file, and one marked file is enough to distrust the release.
pub fn has_marked_file(version: Version, listing: [Listed]) -> Bool {
  claim result == any listed in listing { listed.version == version and listed.is_marked }

  listing.any(listed => listed.version == version and listed.is_marked)
}

fn Listed.matches(self, file: File) -> Bool { @name == file.name and @sha256 == file.sha256 }

fn Listed.may_be(self, file: File) -> Bool {
  @name == file.name and (@sha256 is none or @sha256 == file.sha256)
}
