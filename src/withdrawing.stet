// Marks a release as withdrawn on both servers.
import backoff { Backoff }
import ./docs { Docs, Trouble }
import ./documenting
import ./grounds
import ./index { Index, Reason, Uploader }
import ./releases { Target }
import ./sites { Site }
import ./stops { Stop }
import ./verdicts { Listed }

// Succeeds once the index lists every file as withdrawn, and returns the site as it was left.
pub fn withdraw(
  target: Target,
  reason: Reason,
  packages: Index,
  uploader: Uploader,
  server: Docs,
) -> Site {
  claim if succeeds { grounds.is_fully_withdrawn(target) }

  files = files_of(target, list(target, packages))
  if files.is_empty() { fail Stop(:not_found, "the index lists no file of {target}") }

  // The site goes first, so that a publish that's under way can't move the stable link here after
  // the index has changed. But the index matters more, so trouble with the site doesn't hold it up.
  marked: Site? = documenting.withdraw(target, packages, server) catch _ { none }
  if not files.all(listed => listed.is_marked) { uploader.withdraw(target, reason) }
  wait_for_marks(target, packages)
  if marked is some(site) { return site }

  Console.print("The index has {target} marked as withdrawn.")
  site = documenting.withdraw(target, packages, server) catch e {
    fail match e {
      Trouble(trouble) => Stop(:half_withdrawn, trouble.reason)
      Stop(stop) => unfinished(stop)
    }
  }

  wait_for_marks(target, packages)  // The site's retries can take minutes.
  site
}

// An index that doesn't know the call may still answer 200, so only its listing is believed.
fn wait_for_marks(target: Target, packages: Index) {
  var patience = Backoff.new(max_attempts: 12, first_delay: 1s, max_delay: 1m)
  loop {
    lack = lacking_mark(target, list(target, packages)) else return
    if not patience.wait() {
      fail Stop { outcome: :half_withdrawn, reasons: [lack, index.withdraw_by_hand] }
    }
  }
}

// Says what's left to mark, or returns none if the listing has the whole release as withdrawn.
pub fn lacking_mark(target: Target, listing: [Listed]) -> Text? {
  files = files_of(target, listing)
  unmarked = files.first_where(listed => not listed.is_marked)
  if unmarked is none and not files.is_empty() { return none }

  name = unmarked?.name else "{target}"
  "the index doesn't list {name} as withdrawn"
}

fn files_of(target: Target, listing: [Listed]) -> List<Listed> {
  listing.filter(listed => listed.version == target.version)
}

fn list(target: Target, packages: Index) -> List<Listed> {
  packages.list(target.project) catch Stop(stop) { fail unfinished(stop) }
}

fn unfinished(stop: Stop) -> Stop { Stop { ..stop, outcome: :half_withdrawn } }
