// Marks a release as withdrawn on both servers.
import ./docs { Docs, Trouble }
import ./documenting
import ./index { Index }
import ./releases { Target }
import ./sites { Site }
import ./stops { Stop }

// Returns the site as it was left.
pub fn withdraw(target: Target, reason: Str, packages: Index, server: Docs) -> Site {
  listing = packages.list(target.project) catch Stop(stop) { fail unfinished(stop) }
  files = listing.filter(listed => listed.version == target.version)
  if files.is_empty() { fail Stop(:not_found, "the index lists no file of {target}") }

  // The site goes first, so that a publish that's under way can't move the stable link here after
  // the index has changed. But the index matters more, so trouble with the site doesn't hold it up.
  marked: Site? = documenting.withdraw(target, packages, server) catch _ { none }
  if not files.all(listed => listed.is_withdrawn) { packages.withdraw(target, reason) }
  if marked is some(site) { return site }

  Console.print("The index has {target} marked as withdrawn.")
  documenting.withdraw(target, packages, server) catch e {
    fail match e {
      Trouble(trouble) => Stop(:half_withdrawn, trouble.reason)
      Stop(stop) => unfinished(stop)
    }
  }
}

fn unfinished(stop: Stop) -> Stop { Stop { ..stop, outcome: :half_withdrawn } }
