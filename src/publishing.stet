// Takes a release to the index.
import ./index { Index }
import ./releases { File, Release }
import ./stops { Stop }
import ./verdicts { Listed }

// Succeeds only if there's nothing left to do. It changes nothing.
pub fn status(release: Release, packages: Index) {
  missing = missing_files(release, packages.list(release.target.project))
  if not missing.is_empty() {
    reasons = missing.map(file => "{file.name} isn't on the index yet")
    fail Stop { outcome: :can_finish, reasons }
  }
}

// Fails unless the release is finished or can be.
fn missing_files(release: Release, listing: [Listed]) -> List<File> {
  match verdicts.decide(release, listing) {
    :finished => []
    :can_finish(missing) => missing
    :unverified(files) => fail Stop {
      outcome: :undecided,
      reasons: files.map(listed => "the index gives no SHA-256 hash for {listed.name}"),
    }
    :must_withdraw(files) => fail Stop {
      outcome: :must_withdraw,
      reasons: files.map(listed => describe_conflict(listed, release)),
    }
    :withdrawn => fail Stop(:withdrawn, "the index has {release.target} marked as withdrawn")
  }
}

fn describe_conflict(listed: Listed, release: Release) -> Text {
  if release.files.any(file => file.name == listed.name) {
    "the index has {listed.name} with other bytes"
  } else {
    "the index has {listed.name}, which isn't in the folder"
  }
}
