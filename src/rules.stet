// The rules that `run` claims of each command, by name. Only those claims use this.
import ./connecting
import ./docs { Docs }
import ./documenting
import ./folders
import ./grounds
import ./index { Index, Uploader }
import ./main
import ./stops { Outcome }

// ## What a command leaves alone

pub spec fn calls_no_server() -> Bool {
  connecting.with_uploader never called and Index.list never called and Docs.read never called
}

pub spec fn adds_nothing() -> Bool {
  Uploader.upload never called and Docs.store_bundle never called and Docs.save never called
}

pub spec fn withdraws_nothing() -> Bool {
  Uploader.withdraw never called
    and documenting.withdraw never called
    and main.parse_target never called
}

pub spec fn leaves_index_alone() -> Bool {
  Uploader.upload never called and Uploader.withdraw never called
}

pub spec fn needs_no_dist_or_upload_token() -> Bool {
  folders.read never called and connecting.with_uploader never called
}

// With no folder, main.stet's rules leave a save nothing to do but mark the release.
pub spec fn only_marks() -> Bool {
  folders.read never called
    and folders.read_without_dist never called
    and Uploader.upload never called
    and Docs.store_bundle never called
}

// ## What any command reports

pub spec fn nothing_sent_is_true(outcome: Outcome) -> Bool {
  outcome is not (:not_ready | :bad_setting | :not_found)
    or (adds_nothing() and Uploader.withdraw never called)
}

// A mark on the site comes before what the index's files show.
pub spec fn mark_comes_first(outcome: Outcome) -> Bool {
  not outcome.presumes_no_mark()
    or (last folders.read returned folder and grounds.site_allows(folder.release.target))
    or (last folders.read_without_dist returned folder and grounds.site_allows(folder.target))
}

pub spec fn reads_site_after_saving() -> Bool {
  after Docs.save returned _ { Docs.read called }
}

// ## What `status` and `publish` report

pub spec fn folder_is_published() -> Bool {
  last folders.read returned folder and grounds.is_published(folder)
}

// This covers "must be withdrawn", so neither an outage nor other files can condemn a release that
// may be out.
pub spec fn publish_has_grounds(outcome: Outcome) -> Bool {
  outcome is :not_ready | :bad_setting
    or (last folders.read returned folder and grounds.warrant(outcome, folder.release))
}

// Nobody is sent off to upload files while the site may have a mark that wasn't read.
pub spec fn finishing_waits_for_site(outcome: Outcome) -> Bool {
  outcome is not :can_finish
    or (last folders.read returned folder
      and (grounds.site_is_clear(folder.release.target)
        or grounds.index_has_finished(folder.release)))
}

// ## What `docs` reports

pub spec fn folder_is_documented() -> Bool {
  last folders.read_without_dist returned folder and grounds.is_documented(:without_dist(folder))
}

pub spec fn judges_no_files(outcome: Outcome) -> Bool {
  outcome is not (:must_withdraw | :already_whole | :fewer_platforms)
}

pub spec fn docs_has_grounds(outcome: Outcome) -> Bool {
  outcome is :not_ready | :bad_setting
    or (last folders.read_without_dist returned folder and grounds.docs_warrant(outcome, folder))
}

// ## What `withdraw` reports

pub spec fn target_is_fully_withdrawn() -> Bool {
  last main.parse_target returned target and grounds.is_fully_withdrawn(target)
}

pub spec fn withdraw_has_grounds(outcome: Outcome) -> Bool {
  outcome is :half_withdrawn | :bad_setting
    or (outcome is :not_found
      and last main.parse_target returned target
      and last Index.list(_, project) returned listing
      and project == target.project
      and every listed in listing { listed.version != target.version })
}
