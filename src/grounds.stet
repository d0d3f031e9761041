// What the servers must have said before a command may report each result. Only claims use this.
import ./docs { Docs }
import ./folders { DocsFolder, Folder, Origin }
import ./index { Index, Uploader }
import ./releases { Release, Target }
import ./sites { Change }
import ./stops { Outcome }
import ./verdicts { Listed }

pub spec fn is_published(folder: Folder) -> Bool { is_documented(:full(folder)) }

pub spec fn is_documented(origin: Origin) -> Bool {
  target = origin.target()
  index_has_all(origin)
    and site_shows(target, change_from(origin))
    and last Docs.read returned seen
    and not sites.is_marked(target.version, seen.site)
}

pub spec fn change_from(origin: Origin) -> Change {
  match origin {
    :full(folder) => :add(folder.docs.sha256)
    :without_dist(folder) => :replace(folder.docs.sha256)
  }
}

// Every file on the index is marked, and so is the site.
pub spec fn is_fully_withdrawn(target: Target) -> Bool {
  index_has_all_marked(target) and site_shows(target, :withdraw)
}

pub spec fn index_has_finished(release: Release) -> Bool {
  last Index.list(_, project) returned listing
    and project == release.target.project
    and verdicts.is_finished(release, listing)
}

// Without dist/ there are no hashes to compare, so the files may be anyone's.
pub spec fn index_has_all(origin: Origin) -> Bool {
  match origin {
    :full(folder) => index_has_finished(folder.release)
    :without_dist(folder) => last Index.list(_, project) returned listing
      and project == folder.target.project
      and verdicts.is_whole(folder.target, folder.promised, listing)
      and not has_marked_file(folder.target, listing)
  }
}

// Files may be missing, but the index has none that rules the release out.
pub spec fn index_allows(origin: Origin) -> Bool {
  last Index.list(_, project) returned listing
    and project == origin.target().project
    and match origin {
      :full(folder) => verdicts.is_sound(folder.release, listing)
      :without_dist(folder) => not has_marked_file(folder.target, listing)
    }
}

spec fn has_marked_file(target: Target, listing: [Listed]) -> Bool {
  any listed in listing { listed.version == target.version and listed.is_marked }
}

spec fn index_has_all_marked(target: Target) -> Bool {
  last Index.list(_, project) returned listing
    and project == target.project
    and (any listed in listing { listed.version == target.version })
    and every listed in listing { listed.is_marked or listed.version != target.version }
}

// The site had the change when it was last read. That its server took a save shows nothing.
pub spec fn site_shows(target: Target, change: Change) -> Bool {
  last Docs.read returned seen
    and seen.project == target.project
    and sites.shows(seen.site, target.version, change)
}

// The site was asked, and no answer that it gave has the release marked.
pub spec fn site_allows(target: Target) -> Bool {
  Docs.read(_, target.project) called and not site_has_shown_mark(target)
}

// Besides that, it gave an answer that was understood.
pub spec fn site_is_clear(target: Target) -> Bool {
  Docs.read(_, target.project) returned _ and not site_has_shown_mark(target)
}

pub spec fn site_has_shown_mark(target: Target) -> Bool {
  any Docs.read returned seen { sites.is_marked(target.version, seen.site) }
}

// Says when `status` or `publish` may stop with this outcome, once it has called the index.
pub spec fn warrant(outcome: Outcome, release: Release) -> Bool {
  (last Index.list(_, project) returned listing
      and project == release.target.project
      and fits_listing(outcome, release, listing))
    or (outcome is :undecided and not last Index.list returned _)
}

spec fn fits_listing(outcome: Outcome, release: Release, listing: [Listed]) -> Bool {
  version = release.target.version
  is_yanked = has_marked_file(release.target, listing)
  is_spoiled = verdicts.is_spoiled(release, listing)
  is_whole = verdicts.is_whole(release.target, release.promised, listing)
  may_be_out = verdicts.may_be_out(version, listing)
  match outcome {
    :can_finish => verdicts.is_sound(release, listing)
    // Only the index's own word can condemn a release, so an outage can't. Nor can other files, if
    // the release may be out.
    :must_withdraw => not is_yanked
      and if is_spoiled { not may_be_out } else { Uploader.upload returned :name_spent(_) }
    :already_whole => not is_yanked and is_spoiled and may_be_out and is_whole
    :fewer_platforms => not is_yanked and is_spoiled and may_be_out and not is_whole
    :withdrawn => is_fully_withdrawn(release.target)
    :undecided => not is_yanked and not is_spoiled
    :half_withdrawn =>
      is_yanked or (last Docs.read returned seen and sites.is_marked(version, seen.site))
    :not_ready | :not_found | :bad_setting => false
  }
}

// Says when `docs` may stop with this outcome, once it has called the index.
pub spec fn docs_warrant(outcome: Outcome, folder: DocsFolder) -> Bool {
  target = folder.target
  mark_warrant(outcome, target)
    or (last Index.list(_, project) returned listing
      and project == target.project
      and not has_marked_file(target, listing)
      and (outcome is :can_finish
        or (outcome is :not_found and not verdicts.is_whole(target, folder.promised, listing))))
}

// One of the servers has the release marked, or else the index didn't answer.
pub spec fn mark_warrant(outcome: Outcome, target: Target) -> Bool {
  match outcome {
    :withdrawn => is_fully_withdrawn(target)
    :half_withdrawn => last Index.list(_, project) returned listing
      and project == target.project
      and (has_marked_file(target, listing)
        or (last Docs.read returned seen and sites.is_marked(target.version, seen.site)))
    :undecided => not last Index.list returned _
    else => false
  }
}
