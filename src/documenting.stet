// Makes the documentation site match the index.
import backoff { Backoff }
import ./docs { Docs, Snapshot, Trouble }
import ./folders { DocsFolder, Folder, Origin }
import ./grounds
import ./index { Index }
import ./publishing
import ./releases { Target }
import ./sites { Change, Site }
import ./stops { Outcome, Stop }
import ./verdicts { Listed }

// Puts up the documentation of a release that's all on the index. It returns true if the site has
// other documentation for it, which a full folder leaves in place.
pub fn publish(origin: Origin, packages: Index, server: Docs) -> Bool {
  claim before Docs.store_bundle(_, _) { grounds.index_has_all(origin) }
  claim before Docs.save(_, seen, site) { may_document(origin, seen, site) }
  claim if succeeds { grounds.is_documented(origin) }
  claim if fails Stop(stop) { may_stop(stop.outcome, origin) }
  claim if fails Stop(stop) and stop.outcome.presumes_no_mark() {
    not grounds.site_has_shown_mark(origin.target())
  }

  {
    first = patiently(() => draft_for(origin, packages, server))
    had_other_docs = first.keeps_other_docs()
    if first.is_done() { return had_other_docs }
    if not had_other_docs { patiently(() => server.store_bundle(origin)) }
    patiently(() => {
      target = origin.target()
      draft = draft_for(origin, packages, server)
      if had_other_docs and not draft.keeps_other_docs() {
        fail Trouble { reason: "the site's documentation of {target} has changed", may_pass: false }
      }

      saved = draft.save(server)
      if saved.seen.site.has_mark(target.version) {
        fail Stop(:half_withdrawn, marked_on_site(target))
      }

      saved.seen.check_etag()
      saved.confirm()
      saved.keeps_other_docs()
    })
  } catch Trouble(trouble) {
    fail Stop(:can_finish, trouble.reason)
  }
}

pub spec fn may_document(origin: Origin, seen: Snapshot, site: Site) -> Bool {
  target = origin.target()
  grounds.index_has_all(origin)
    and (Docs.store_bundle(_, origin) returned _ or identical(site.versions, seen.site.versions))
    and seen.project == target.project
    and sites.changes_only(seen.site, site, target.version, grounds.change_from(origin))
}

// If the index wasn't asked again, then its caller's listing is the last one.
spec fn may_stop(outcome: Outcome, origin: Origin) -> Bool {
  (match origin {
    :full(folder) => grounds.warrant(outcome, folder.release)
    :without_dist(folder) => outcome is not :not_found and grounds.docs_warrant(outcome, folder)
  }) or (Index.list never called and outcome is :can_finish | :undecided)
}

// Succeeds only if `publish` would have nothing to do, and returns what it would. It changes
// nothing.
pub fn status(folder: Folder, packages: Index, server: Docs) -> Bool {
  claim if succeeds { grounds.is_published(folder) }
  claim if fails Stop(stop) { may_stop(stop.outcome, :full(folder)) }
  claim if fails Stop(stop) and stop.outcome.presumes_no_mark() {
    not grounds.site_has_shown_mark(folder.release.target)
  }

  draft = patiently(() => draft_for(:full(folder), packages, server)) catch Trouble(trouble) {
    fail Stop(:undecided, trouble.reason)
  }

  if not draft.is_done() {
    fail Stop(:can_finish, "the documentation doesn't match yet")
  }

  draft.keeps_other_docs()
}

// Marks the release's documentation, and returns the site as it was left.
pub fn withdraw(target: Target, packages: Index, server: Docs) -> Site {
  claim if succeeds { grounds.site_shows(target, :withdraw) }

  patiently(() => {
    (seen, listing) = read_both(target.project, packages, server)
    if not listing.any(listed => listed.version == target.version) {
      fail Trouble { reason: "the index has stopped listing {target}", may_pass: true }
    }

    saved = Draft(seen, listing, target, :withdraw).save(server)
    saved.confirm()
    saved.seen.site
  })
}

// A site as it was read, and as it should be after a change.
data Draft { seen: Snapshot, listing: List<Listed>, target: Target, change: Change, wanted: Site }

fn Draft.new(
  take seen: Snapshot,
  take listing: List<Listed>,
  take target: Target,
  take change: Change,
) -> Draft {
  wanted = seen.site.changed(target, change, listing)
  Draft { seen, listing, target, change, wanted }
}

fn Draft.is_done(self) -> Bool { @wanted == @seen.site }

fn Draft.keeps_other_docs(self) -> Bool { @seen.site.keeps_other_docs(@target.version, @change) }

// A server may take a save and store nothing, so this returns a new draft, from reading it again.
fn Draft.save(take self, server: Docs) -> Draft {
  if @is_done() { return self }
  server.save(@seen, @wanted)
  Draft(server.read(@seen.project), @listing, @target, @change)
}

fn Draft.confirm(self) {
  if not @is_done() {
    fail Trouble { reason: "versions.json was saved, but doesn't show the change", may_pass: true }
  }
}

fn draft_for(origin: Origin, packages: Index, server: Docs) -> Draft {
  target = origin.target()
  (seen, listing) = read_both(target.project, packages, server)
  if seen.site.has_mark(target.version) and not verdicts.is_withdrawn(target.version, listing) {
    fail Stop(:half_withdrawn, marked_on_site(target))
  }

  missing: Text? = match origin {
    :full(folder) => publishing.missing_files(folder.release, listing).first()?.name
    :without_dist(folder) => gaps(folder, listing).first()
  }

  if missing is some(file) {
    fail Trouble { reason: "the index has stopped listing {file}", may_pass: true }
  }

  seen.check_etag()  // This comes last, since a mark counts whatever the ETag.
  bundle = origin.docs().sha256
  Draft(seen, listing, target, if origin is :full(_) { :add(bundle) } else { :replace(bundle) })
}

// Names what the index lacks of the release. It fails if the index has the release marked.
pub fn gaps(folder: DocsFolder, listing: [Listed]) -> List<Text> {
  if verdicts.is_withdrawn(folder.target.version, listing) {
    fail Stop(:half_withdrawn, publishing.marked_on_index(folder.target))
  }

  verdicts.gaps(folder.target, folder.promised, listing)
}

pub fn marked_on_site(target: Target) -> Text {
  "{target} is withdrawn on the documentation site, but not on the index"
}

// The listing is read last, since a save can only notice that the site has changed.
fn read_both(project: Str, packages: Index, server: Docs) -> (Snapshot, List<Listed>) {
  seen = server.read(project)
  (seen, packages.list(project))
}

pub fn patiently<T, E>(step: fn() -> T fails E | Trouble) -> T fails E | Trouble {
  var patience = Backoff.new(max_attempts: 6, first_delay: 1s, max_delay: 30s)
  loop {
    return step() catch Trouble(trouble) {
      if trouble.may_pass and patience.wait() { continue }
      fail trouble
    }
  }
}
