// Makes the documentation site match the index.
import backoff { Backoff }
import ./docs { Docs, Snapshot, Trouble }
import ./folders { DocsFolder, Folder, Origin }
import ./grounds
import ./index { Index }
import ./publishing
import ./releases { Target }
import ./sites { Change, Site }
import ./stops { Outcome, Stop }
import ./verdicts { Listed }

// Whose documentation the site has for a release.
pub type Documentation = ours | other

// For `publish`. Puts up the documentation of a release that's all on the index, unless the site
// has other documentation for it.
pub fn add(folder: Folder, packages: Index, server: Docs) -> Documentation {
  claim before Docs.store_bundle(_, _) { grounds.index_has_all(:full(folder)) }
  claim before Docs.save(_, seen, site) { may_document(:full(folder), seen, site) }
  claim if succeeds { grounds.is_published(folder) }
  claim if fails Stop(stop) { may_stop(stop.outcome, :full(folder)) }
  claim if fails Stop(stop) { heeds_marks(stop.outcome, folder.release.target) }

  job = Job.adding(folder)
  {
    draft = patiently(() => job.draft(packages, server))
    done = if draft.is_done() {
      draft
    } else if draft.keeps_other_docs() {
      job.move_link(packages, server)
    } else {
      job.put_up(packages, server)
    }

    done.documentation()
  } catch Trouble(trouble) {
    fail Stop(:can_finish, trouble.reason)
  }
}

// For `docs`. Puts up the documentation of a release that's all on the index, in place of any
// other.
pub fn replace(folder: DocsFolder, packages: Index, server: Docs) {
  claim before Docs.store_bundle(_, _) { grounds.index_has_all(:without_dist(folder)) }
  claim before Docs.save(_, seen, site) { may_document(:without_dist(folder), seen, site) }
  claim if succeeds { grounds.is_documented(:without_dist(folder)) }
  claim if fails Stop(stop) { may_stop(stop.outcome, :without_dist(folder)) }
  claim if fails Stop(stop) { heeds_marks(stop.outcome, folder.target) }

  job = Job { origin: :without_dist(folder), change: :replace(folder.docs.sha256) }
  {
    draft = patiently(() => job.draft(packages, server))
    if not draft.is_done() { _ = job.put_up(packages, server) }
  } catch Trouble(trouble) {
    fail Stop(:can_finish, trouble.reason)
  }
}

// Succeeds only if `add` would have nothing to do, and returns what it would. It changes nothing.
pub fn status(folder: Folder, packages: Index, server: Docs) -> Documentation {
  claim if succeeds { grounds.is_published(folder) }
  claim if fails Stop(stop) { may_stop(stop.outcome, :full(folder)) }
  claim if fails Stop(stop) { heeds_marks(stop.outcome, folder.release.target) }

  job = Job.adding(folder)
  draft = patiently(() => job.draft(packages, server)) catch Trouble(trouble) {
    fail Stop(:undecided, trouble.reason)
  }

  if not draft.is_done() {
    fail Stop(:can_finish, "the documentation doesn't match yet")
  }

  draft.documentation()
}

// Marks the release's documentation, and returns the site as it was left.
pub fn withdraw(target: Target, packages: Index, server: Docs) -> Site {
  claim if succeeds { grounds.site_shows(target, :withdraw) }

  patiently(() => {
    (seen, listing) = read_both(target.project, packages, server)
    if not listing.any(listed => listed.version == target.version) {
      fail Trouble { reason: "the index has stopped listing {target}", may_pass: true }
    }

    saved = Draft(seen, listing, target, :withdraw).save(server)
    saved.confirm()
    saved.seen.site
  })
}

// ## Terms for the claims

pub spec fn may_document(origin: Origin, seen: Snapshot, site: Site) -> Bool {
  target = origin.target()
  grounds.index_has_all(origin)
    and (Docs.store_bundle(_, origin) returned _ or identical(site.versions, seen.site.versions))
    and seen.project == target.project
    and sites.changes_only(seen.site, site, target.version, grounds.change_from(origin))
}

// If the index wasn't asked again, then its caller's listing is the last one.
spec fn may_stop(outcome: Outcome, origin: Origin) -> Bool {
  (match origin {
    :full(folder) => grounds.warrant(outcome, folder.release)
    :without_dist(folder) => outcome is not :not_found and grounds.docs_warrant(outcome, folder)
  }) or (Index.list never called and outcome is :can_finish | :undecided)
}

// Once the site has shown a mark, no outcome is given that a mark rules out.
spec fn heeds_marks(outcome: Outcome, target: Target) -> Bool {
  not (outcome.presumes_no_mark() and grounds.site_has_shown_mark(target))
}

// ## Drafts

// A site as it was read, and as it should be after a change.
data Draft { seen: Snapshot, listing: List<Listed>, target: Target, change: Change, wanted: Site }

fn Draft.new(
  take seen: Snapshot,
  take listing: List<Listed>,
  take target: Target,
  take change: Change,
) -> Draft {
  wanted = seen.site.changed(target, change, listing)
  Draft { seen, listing, target, change, wanted }
}

fn Draft.is_done(self) -> Bool { @wanted == @seen.site }

fn Draft.keeps_other_docs(self) -> Bool { @seen.site.keeps_other_docs(@target.version, @change) }

fn Draft.documentation(self) -> Documentation {
  if @keeps_other_docs() { :other } else { :ours }
}

// A server may take a save and store nothing, so this returns a new draft, from reading it again.
fn Draft.save(take self, server: Docs) -> Draft {
  if @is_done() { return self }
  server.save(@seen, @wanted)
  Draft(server.read(@seen.project), @listing, @target, @change)
}

fn Draft.confirm(self) {
  if not @is_done() {
    fail Trouble { reason: "versions.json was saved, but doesn't show the change", may_pass: true }
  }
}

// ## Putting up documentation

// A folder, and what its docs.zip is to do on the site.
type Job { origin: Origin, change: Change }
  claim @change == grounds.change_from(@origin)

fn Job.adding(folder: Folder) -> Job {
  Job { origin: :full(folder), change: :add(folder.docs.sha256) }
}

// Storing docs.zip can take minutes, so the servers are read again after it.
fn Job.put_up(self, packages: Index, server: Docs) -> Draft {
  claim if succeeds { grounds.is_documented(@origin) }
  claim if fails Stop(stop) { may_stop(stop.outcome, @origin) }
  claim if fails Stop(stop) { heeds_marks(stop.outcome, @origin.target()) }
  claim if fails Trouble(_) { Index.list never called or grounds.index_allows(@origin) }
  claim if fails Trouble(_) { not grounds.site_has_shown_mark(@origin.target()) }

  patiently(() => server.store_bundle(@origin))
  patiently(() => @finish(@draft(packages, server), server))
}

// Moves the stable link beside other documentation. docs.zip isn't stored, so if that documentation
// goes, a save would name a bundle that the server doesn't have.
fn Job.move_link(self, packages: Index, server: Docs) -> Draft {
  claim if succeeds { grounds.is_documented(@origin) }
  claim if fails Stop(stop) { may_stop(stop.outcome, @origin) }
  claim if fails Stop(stop) { heeds_marks(stop.outcome, @origin.target()) }
  claim if fails Trouble(_) { Index.list never called or grounds.index_allows(@origin) }
  claim if fails Trouble(_) { not grounds.site_has_shown_mark(@origin.target()) }

  patiently(() => {
    draft = @draft(packages, server)
    if not draft.keeps_other_docs() {
      reason = "the site's documentation of {@origin.target()} has changed"
      fail Trouble { reason, may_pass: false }
    }

    @finish(draft, server)
  })
}

fn Job.draft(self, packages: Index, server: Docs) -> Draft {
  claim fails Stop(_) or Index.list never called or grounds.index_allows(@origin)

  target = @origin.target()
  (seen, listing) = read_both(target.project, packages, server)
  @check_reading(seen, listing)
  Draft(seen, listing, target, @change)
}

// Saves the draft, and succeeds only if the site then shows it.
fn Job.finish(self, take draft: Draft, server: Docs) -> Draft {
  saved = draft.save(server)
  @check_reading(saved.seen, saved.listing)
  saved.confirm()
  saved
}

// Every reading of the site has to pass this, before a save and after it.
fn Job.check_reading(self, seen: Snapshot, listing: [Listed]) {
  target = @origin.target()
  if seen.site.has_mark(target.version) and not verdicts.has_marked_file(target.version, listing) {
    fail Stop(:half_withdrawn, marked_on_site(target))
  }

  missing: Text? = match @origin {
    :full(folder) => publishing.missing_files_or_stop(folder.release, listing).first()?.name
    :without_dist(folder) => gaps_or_stop(folder, listing).first()
  }

  if missing is some(file) {
    fail Trouble { reason: "the index has stopped listing {file}", may_pass: true }
  }

  // Without a strong ETag, docs.zip isn't sent and nothing counts as done. This comes last, since a
  // mark counts whatever the ETag.
  seen.check_etag()
}

// Names what the index lacks of the release, or stops the run if it has a file marked.
pub fn gaps_or_stop(folder: DocsFolder, listing: [Listed]) -> List<Text> {
  if verdicts.has_marked_file(folder.target.version, listing) {
    fail Stop(:half_withdrawn, publishing.marked_on_index(folder.target))
  }

  verdicts.gaps(folder.target, folder.promised, listing)
}

pub fn marked_on_site(target: Target) -> Text {
  "{target} is withdrawn on the documentation site, but not on the index"
}

// The listing is read last, since a save can only notice that the site has changed.
fn read_both(project: Str, packages: Index, server: Docs) -> (Snapshot, List<Listed>) {
  seen = server.read(project)
  (seen, packages.list(project))
}

pub fn patiently<T, E>(step: fn() -> T fails E | Trouble) -> T fails E | Trouble {
  var patience = Backoff.new(max_attempts: 6, first_delay: 1s, max_delay: 30s)
  loop {
    return step() catch Trouble(trouble) {
      if trouble.may_pass and patience.wait() { continue }
      fail trouble
    }
  }
}
