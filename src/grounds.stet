// What the servers must have said before a command may report each result. Only claims use this.
import ./docs { Docs }
import ./index { Index }
import ./releases { Release }
import ./sites
import ./stops { Outcome }
import ./verdicts { Listed }

// Says when `status` or `publish` may stop with this outcome, once it has called the index.
pub spec fn warrant(outcome: Outcome, release: Release) -> Bool {
  (last Index.list(_, project) returned listing
      and project == release.target.project
      and fits_listing(outcome, release, listing))
    or (outcome is :undecided and not last Index.list returned _)
}

spec fn fits_listing(outcome: Outcome, release: Release, listing: [Listed]) -> Bool {
  version = release.target.version
  is_withdrawn = any listed in listing { listed.version == version and listed.is_withdrawn }
  is_spoiled = verdicts.is_spoiled(release, listing)
  match outcome {
    :can_finish => verdicts.is_sound(release, listing)
    :must_withdraw => not is_withdrawn and (is_spoiled or Index.upload returned :name_spent)
    :withdrawn => is_withdrawn
    :undecided => not is_withdrawn and not is_spoiled
    :half_withdrawn =>
      not is_withdrawn and last Docs.read returned seen and sites.is_marked(version, seen.site)
    :not_ready | :not_found | :bad_setting => false
  }
}
