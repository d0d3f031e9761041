// What `status`, `publish` and `docs` ask the servers before they do anything else. If several
// things are wrong, the first of these is reported:
// 1. The site has the release marked, as it does from the start of a withdrawal.
// 2. The index has a file of it marked.
// 3. The index has other files, or for `docs`, lacks some.
// 4. The site can't be read.
// Each of those needs the listing, so if the index can't be read, the release is undecided.
import ./docs { Docs, Trouble }
import ./documenting
import ./folders { DocsFolder }
import ./grounds
import ./index { Index }
import ./publishing
import ./releases { Release, Target }
import ./stops { Stop }
import ./withdrawing

// Succeeds if the site was read and has no mark. The command's next step then sees to 2 and 3.
pub fn begin_release(release: Release, packages: Index, server: Docs, is_dry_run: Bool) {
  outage = stop_if_site_has_mark(release.target, packages, server) else return
  missing = publishing.missing_files_or_stop(release, packages.list(release.target.project))

  // Uploads have to wait for the site. With none left, `publish` has failed only at its last step.
  can_finish = missing.is_empty() and not is_dry_run
  fail Stop(if can_finish { :can_finish } else { :undecided }, outage.reason)
}

// For `docs`, a version that the index has no file of comes before all four.
pub fn begin_docs(folder: DocsFolder, packages: Index, server: Docs) {
  target = folder.target
  listing = packages.list(target.project)
  if not listing.any(listed => listed.version == target.version) {
    fail Stop(:not_found, "the index lists no file of {target}")
  }

  outage = stop_if_site_has_mark(target, packages, server)
  reasons = documenting.gaps_or_stop(folder, listing).map(file => "the index doesn't list {file}")
  if not reasons.is_empty() { fail Stop { outcome: :not_found, reasons } }
  if outage is some(trouble) { fail Stop(:can_finish, trouble.reason) }
}

// Returns why the site couldn't be read, or none if it was read and has no mark.
fn stop_if_site_has_mark(target: Target, packages: Index, server: Docs) -> Trouble? {
  claim if succeeds and result is none { grounds.site_is_clear(target) }
  claim if succeeds { grounds.site_allows(target) }
  claim if fails Stop(stop) { grounds.mark_warrant(stop.outcome, target) }
  claim if fails Stop(stop) { stop.outcome is :withdrawn | :half_withdrawn | :undecided }

  seen = documenting.patiently(() => server.read(target.project)) catch Trouble(outage) {
    return outage
  }

  if not seen.site.has_mark(target.version) { return none }

  listing = packages.list(target.project)
  if withdrawing.lacking_mark(target, listing) is some(lack) {
    fail Stop { outcome: :half_withdrawn, reasons: [documenting.marked_on_site(target), lack] }
  }

  if seen.site.changed(target, :withdraw, listing) != seen.site {
    fail Stop(:half_withdrawn, "the documentation doesn't match yet")
  }

  fail Stop(:withdrawn, "both servers have {target} marked as withdrawn")
}
