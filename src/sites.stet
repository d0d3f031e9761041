// What the documentation site shows, and where its stable link may go.
import json { Json }
import ./releases { Target }
import ./verdicts { Listed }
import ./versions { Series, Version }

// The site's versions.json. `rest` keeps the fields that other tools have put there.
pub data Site is Json {
  stable: Label? = none,
  versions: List<Entry>,
  rest: json.Unknown = json.Unknown.empty(),
}

// `bundle` is the SHA-256 hash of the version's documentation.
pub data Entry {
  version: Label,
  bundle: Text? = none,
  withdrawn: Bool = false,
  rest: json.Unknown = json.Unknown.empty(),
}

// A name on the site. One such as "nightly" has no `number`.
pub type Label { pub readonly spelling: Text, pub readonly number: Version? }
  // The rules go by `number`, and only `spelling` is saved.
  claim versions.reads_as(@spelling, @number)

pub Label is Shown {
  fn text(self) -> Text { @spelling }
}

pub Label is FromText {
  fn read(text: Str) -> Label? { Label { spelling: text, number: versions.parse(text) } }
}

// ## The stable link's rule

pub spec fn is_safe_change(before: Site, after: Site, listing: [Listed]) -> Bool {
  after.stable == before.stable
    or (after.stable is some(label)
      and label.number is some(version)
      and is_recommended(version, before, listing)
      and is_recommended(version, after, listing)
      and (any entry in after.versions { entry.version == label and entry.bundle is not none })
      and (if before.stable is some(previous) {
        previous.number is some(number) and is_at_least(version.series, number.series)
      })
      and (is_newest(version.series, after, listing)
        or (before.stable?.number?.series == version.series and lacks_newest(after, listing))))
}

// No good release is of a newer series.
spec fn is_newest(series: Series, site: Site, listing: [Listed]) -> Bool {
  every listed in listing {
    if is_recommended(listed.version, site, listing) { is_at_least(series, listed.version.series) }
  }
}

// The newest series has no good release with documentation.
spec fn lacks_newest(site: Site, listing: [Listed]) -> Bool {
  any listed in listing {
    is_recommended(listed.version, site, listing)
      and is_newest(listed.version.series, site, listing)
      and not has_place_in(listed.version.series, site, listing)
  }
}

// The link is on a withdrawn release, though its series has a good one with documentation.
spec fn is_needlessly_withdrawn(site: Site, listing: [Listed]) -> Bool {
  site.stable is some(label)
    and label.number is some(current)
    and (is_marked(current, site)
      or any listed in listing { listed.version == current and listed.is_marked })
    and has_place_in(current.series, site, listing)
}

spec fn has_place_in(series: Series, site: Site, listing: [Listed]) -> Bool {
  any entry in site.versions {
    entry.version.number is some(version)
      and version.series == series
      and entry.bundle is not none
      and is_recommended(version, site, listing)
  }
}

// It's no preview, its last file is on the index, and neither server has it as withdrawn.
spec fn is_recommended(version: Version, site: Site, listing: [Listed]) -> Bool {
  version.pre is none
    and version.dev is none
    and (any listed in listing { listed.version == version and listed.kind is :source })
    and (every listed in listing { not (listed.version == version and listed.is_marked) })
    and not is_marked(version, site)
}

pub spec fn is_marked(version: Version, site: Site) -> Bool {
  any entry in site.versions { entry.version.number == version and entry.withdrawn }
}

spec fn is_at_least(a: Series, b: Series) -> Bool {
  if a.epoch != b.epoch { return a.epoch > b.epoch }
  if a.major != b.major { return a.major > b.major }
  a.minor >= b.minor
}

// ## The rules for the rest of the site

// Every entry stays in its place, with its mark, some documentation if it had any, and whatever
// other tools have written.
pub spec fn loses_nothing(before: Site, after: Site) -> Bool {
  identical(after.rest, before.rest)
    and after.versions.size >= before.versions.size
    and every at in 0..before.versions.size { is_kept(before.versions[at], after.versions[at]) }
}

spec fn is_kept(before: Entry, after: Entry) -> Bool {
  after.version == before.version
    and identical(after.rest, before.rest)
    and (after.withdrawn or not before.withdrawn)
    and (after.bundle is not none or before.bundle is none)
}

// Every entry that had documentation has the same.
pub spec fn replaces_nothing(before: Site, after: Site) -> Bool {
  after.versions.size >= before.versions.size and every at in 0..before.versions.size {
    before.versions[at].bundle is none or after.versions[at].bundle == before.versions[at].bundle
  }
}

// Each entry's documentation and mark are as they were, unless this change to this version sets
// them.
pub spec fn changes_only(before: Site, after: Site, version: Version, change: Change) -> Bool {
  every at in 0..after.versions.size {
    entry = after.versions[at]
    is_new = at >= before.versions.size
    is_target = entry.version.number == version
    (is_target or not is_new)
      and (entry.bundle == (if is_new { none } else { before.versions[at].bundle })
        or (is_target and change is :add(bundle) | :replace(bundle) and entry.bundle == bundle))
      and (entry.withdrawn == (not is_new and before.versions[at].withdrawn)
        or (is_target and change is :withdraw))
  }
}

// The version has an entry, and any that it has shows the change.
pub spec fn shows(site: Site, version: Version, change: Change) -> Bool {
  (any entry in site.versions { entry.version.number == version })
    and every entry in site.versions {
      if entry.version.number == version {
        match change {
          :add(bundle) => entry.bundle == bundle or has_other_bundle(site, version, bundle)
          :replace(bundle) => entry.bundle == bundle
          :withdraw => entry.withdrawn
        }
      }
    }
}

spec fn has_other_bundle(site: Site, version: Version, bundle: Str) -> Bool {
  any entry in site.versions {
    entry.version.number == version and entry.bundle is some(other) and other != bundle
  }
}

// ## Changes

pub type Change =
  | add(bundle: Text)  // sets the version's documentation, unless it has other documentation
  | replace(bundle: Text)
  | withdraw

// Makes the change to the target's entry, and moves the stable link if there's a better place.
pub fn Site.changed(self, target: Target, change: Change, listing: [Listed]) -> Site {
  claim is_safe_change(self, result, listing)
  claim not is_needlessly_withdrawn(result, listing)
  claim loses_nothing(self, result)
  claim changes_only(self, result, target.version, change)
  claim shows(result, target.version, change)
  claim change is :replace(_) or replaces_nothing(self, result)

  var site = self
  if not @keeps_other_docs(target.version, change) {
    site.versions = changed_entries(site.versions, target, change)
  }

  best = site.better_stable(listing) else return site
  Site { ..site, stable: best }
}

// The change would add documentation, but the version has other documentation, which stays.
pub fn Site.keeps_other_docs(self, version: Version, change: Change) -> Bool {
  :add(bundle) = change else return false
  @versions.any(
    entry => entry.version.number == version and entry.bundle is some(other) and other != bundle
  )
}

fn changed_entries(take entries: List<Entry>, target: Target, change: Change) -> List<Entry> {
  if not entries.any(entry => entry.version.number == target.version) {
    entries.push(Entry { version: Label { spelling: target.spelling, number: target.version } })
  }

  for edit entry in entries {
    if entry.version.number != target.version { continue }
    match change {
      :add(bundle) | :replace(bundle) => entry.bundle = bundle
      :withdraw => entry.withdrawn = true
    }
  }

  entries
}

fn Site.better_stable(self, listing: [Listed]) -> Label? {
  newest = try @newest_series(listing)
  best = @latest_documented(newest, listing)
    else try @latest_documented(try @stable?.number?.series, listing)
  if @may_move_to(best, listing) { @documented(best) } else { none }
}

fn Site.newest_series(self, listing: [Listed]) -> Series? {
  claim if result is some(series) {
    is_newest(series, self, listing) and any listed in listing {
      listed.version.series == series and is_recommended(listed.version, self, listing)
    }
  } else {
    every listed in listing { not is_recommended(listed.version, self, listing) }
  }

  // Searching the whole listing for each release would take seconds in an old project.
  yanked = listing.filter(listed => listed.is_marked)
  good = listing.filter(listed => @is_good(listed, yanked)).map(listed => listed.version.series)
  good.max_by(series => (series.epoch, series.major, series.minor))
}

// Within a series, a release that has no documentation doesn't hold back one that has.
fn Site.latest_documented(self, series: Series, listing: [Listed]) -> Version? {
  claim if result is some(version) {
    version.series == series
      and is_recommended(version, self, listing)
      and @documented(version) is not none
  }

  claim (result is not none) == has_place_in(series, self, listing)

  places = listing.filter(listed => {
    listed.version.series == series
      and @is_good(listed, listing)
      and @documented(listed.version) is not none
  })

  var latest = try places.first()?.version
  for listed in places {
    if latest.is_older_than(listed.version) { latest = listed.version }
  }

  latest
}

fn Site.may_move_to(self, version: Version, listing: [Listed]) -> Bool {
  label = @stable else return true
  current = label.number else return false  // Someone has set it by hand.
  if version.series.is_older_than(current.series) { return false }
  current.is_older_than(version)
    or current.is_preview()
    or @has_mark_on_either_server(current, listing)
}

fn Site.documented(self, version: Version) -> Label? {
  @versions.first_where(
    entry => entry.version.number == version and entry.bundle is not none
  )?.version
}

// A release's source bundle goes up last, so that file stands for it.
fn Site.is_good(self, listed: Listed, listing: [Listed]) -> Bool {
  listed.is_source()
    and not listed.version.is_preview()
    and not @has_mark_on_either_server(listed.version, listing)
}

fn Site.has_mark_on_either_server(self, version: Version, listing: [Listed]) -> Bool {
  verdicts.has_marked_file(version, listing) or @has_mark(version)
}

pub fn Site.has_mark(self, version: Version) -> Bool {
  @versions.any(entry => entry.version.number == version and entry.withdrawn)
}
