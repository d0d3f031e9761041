// Publishes a library's builds to an index that never allows replacement. README.md has the rest.
import cli
import io
import ./connecting
import ./core_metadata
import ./docs { Docs }
import ./documenting
import ./folders { DocsFolder }
import ./grounds
import ./index { Index, Reason, Uploader }
import ./names
import ./publishing
import ./releases { File, Release, Target }
import ./rules
import ./sites
import ./starting
import ./stops { Stop }
import ./verdicts
import ./withdrawing

// Every upload is of a release that's fit, and is allowed by the latest listing of its project.
claim before Uploader.upload(_, folder, file) {
  releases.is_fit(folder.release.target, folder.release.promised, folder.release.files)
    and last Index.list(_, project) returned listing
    and project == folder.release.target.project
    and verdicts.may_upload(file, folder.release, listing)
}

// The claims on Uploader.send_form say what the form of such a file holds.
claim before Uploader.upload(_, _, file) { core_metadata.is_valid(file.metadata, file.says) }

// Nothing is sent from a folder until all of its archives have passed.
claim before Uploader.upload(_, folder, _) { folders.is_checked(folder) }

claim before Docs.store_bundle(_, origin) {
  match origin {
    :full(folder) => folders.is_checked(folder)
    :without_dist(_) => folders.unpack_docs returned _
  }
}

// The site is read before any upload, and none follows an answer that has the release marked.
claim before Uploader.upload(_, folder, _) { grounds.site_is_clear(folder.release.target) }

// Every change to the site keeps the stable link's rule, by the latest listing of its project.
claim before Docs.save(_, seen, site) {
  last Index.list(_, project) returned listing
    and project == seen.project
    and sites.is_safe_change(seen.site, site, listing)
}

// It's a change to the site as it was last read, and that listing is newer still.
claim before Docs.save(_, seen, _) {
  (last Docs.read returned latest and identical(latest, seen))
    and after Docs.read returned _ { Index.list called }
}

// No change to the site clears a mark or removes documentation.
claim before Docs.save(_, seen, site) { sites.loses_nothing(seen.site, site) }

// Only `docs`, which alone reads a folder without its dist/, replaces documentation.
claim before Docs.save(_, seen, site) {
  sites.replaces_nothing(seen.site, site) or folders.read_without_dist returned _
}

// A change to the site either marks the release that was named on the command line, or documents
// the folder's, which is then all on the index. A bundle that it sets has been stored. It does
// nothing else.
claim before Docs.save(_, seen, site) {
  (last parse_target returned target
      and seen.project == target.project
      and sites.changes_only(seen.site, site, target.version, :withdraw))
    or (last folders.read returned folder and documenting.may_document(:full(folder), seen, site))
    or (last folders.read_without_dist returned folder
      and documenting.may_document(:without_dist(folder), seen, site))
}

// The index is only asked to withdraw the release that was named, after the site was tried.
claim before Uploader.withdraw(_, target, _) {
  last parse_target returned named and named == target and documenting.withdraw(target) called
}

// Nothing reaches a server by a route that would get around those rules.
claim never uses network except [
  Index.list,
  Uploader.upload,
  Uploader.withdraw,
  Docs.read,
  Docs.store_bundle,
  Docs.save,
]

// Publishes a release to a package index, and updates its documentation to match.
data Options { command: Command }
Options is cli.Cli { command as "COMMAND" }

type Command =
  | check(folder: cli.File)  // check the folder, without calling any server
  | describe(folder: cli.File, Choice)  // check it, and show the metadata that goes with a file
  | status(folder: cli.File)  // say whether the release can be finished, and change nothing
  | publish(folder: cli.File)  // upload what's missing, and update the documentation
  | docs(folder: cli.File)  // put up docs.zip for a release that's on the index, without dist/
  | withdraw(project: Text, version: Text, Withdrawal)  // mark a release as withdrawn

data Choice {
  file: Text?,  // the file of dist/ to show, in place of the build that's uploaded first
}

Choice is cli.Cli { file as "--file NAME" }

data Withdrawal {
  reason: Reason,  // what to tell the people who have installed it
}

Withdrawal is cli.Cli { reason as "--reason TEXT" }

fn run(command: Command) {
  // Every command:
  claim if succeeds { rules.reads_site_after_saving() }
  claim if fails Stop(stop) { rules.nothing_sent_is_true(stop.outcome) }
  claim if fails Stop(stop) { rules.mark_comes_first(stop.outcome) }

  // `check` and `describe`:
  claim if command is :check(_) | :describe(_, _) {
    rules.calls_no_server() and rules.adds_nothing()
  }

  // `status` and `publish`:
  claim if command is :status(_) { rules.adds_nothing() }
  claim if command is :status(_) | :publish(_) and succeeds { rules.folder_is_published() }
  claim if command is :status(_) | :publish(_) and fails Stop(stop) {
    rules.publish_has_grounds(stop.outcome)
  }

  claim if command is not :docs(_) and fails Stop(stop) {
    rules.finishing_waits_for_site(stop.outcome)
  }

  // `docs`, which alone does without dist/:
  claim if command is :docs(_) { rules.leaves_index_alone() }
  claim if command is :docs(_) { rules.needs_no_dist_or_upload_token() }
  claim if command is not :docs(_) { folders.read_without_dist never called }
  claim if command is :docs(_) and succeeds { rules.folder_is_documented() }
  claim if command is :docs(_) and fails Stop(stop) { rules.judges_no_files(stop.outcome) }
  claim if command is :docs(_) and fails Stop(stop) { rules.docs_has_grounds(stop.outcome) }

  // `withdraw`, which only a person decides on:
  claim if command is :withdraw(_, _, _) { rules.only_marks() } else { rules.withdraws_nothing() }
  claim if command is :withdraw(_, _, _) and succeeds { rules.target_is_fully_withdrawn() }
  claim if command is :withdraw(_, _, _) and fails Stop(stop) {
    rules.withdraw_has_grounds(stop.outcome)
  }

  match command {
    :check(folder) => {
      release = folders.read(folder.path()).release
      Console.print("{release.target} is ready, with {release.files.size} files.")
    }
    :describe(folder, choice) => describe(choose(folders.read(folder.path()).release, choice))
    :status(path) => publish(path.path(), is_dry_run: true)
    :publish(path) => publish(path.path(), is_dry_run: false)
    :docs(path) => document(folders.read_without_dist(path.path()))
    :withdraw(project, version, options) => withdraw(parse_target(project, version), options.reason)
  }
}

fn choose(release: Release, choice: Choice) -> File {
  name = choice.file else return publishing.first_upload(release)
  release.files.first_where(file => file.name == name)
    else fail Stop(:bad_setting, "the release has no file named {name} in dist/")
}

fn describe(file: File) {
  Console.print(file.name)
  for field in file.metadata.fields { Console.print("{field.name}: {field.value}") }
  if file.metadata.description is some(text) { Console.print("description: {text.size} bytes") }
}

// `status` is a dry run of `publish`, which stops where that would send something.
fn publish(path: Path, is_dry_run: Bool) {
  (packages, uploader, server) = connecting.with_uploader()
  folder = folders.read(path)
  starting.begin_release(folder.release, packages, server, is_dry_run)
  documentation = if is_dry_run {
    publishing.status(folder.release, packages)
    documenting.status(folder, packages, server)
  } else {
    publishing.upload_all(folder, packages, uploader)
    documenting.add(folder, packages, server)
  }

  Console.print("{folder.release.target} is published.")
  if documentation is :other {
    Console.print("The site has other documentation for it. To replace that, run docs.")
  }
}

fn document(folder: DocsFolder) {
  claim if succeeds { grounds.is_documented(:without_dist(folder)) }
  claim if fails Stop(stop) {
    stop.outcome is :bad_setting or grounds.docs_warrant(stop.outcome, folder)
  }

  claim if fails Stop(stop) and stop.outcome is :can_finish { grounds.site_allows(folder.target) }

  (packages, server) = connecting.without_uploader()
  starting.begin_docs(folder, packages, server)
  documenting.replace(folder, packages, server)
  Console.print("{folder.target} is documented.")
}

fn parse_target(project: Str, spelling: Str) -> Target {
  name = names.project(project) else fail Stop(:bad_setting, "{project} isn't a project's name")
  Target(name, spelling) else fail Stop(:bad_setting, "{spelling} isn't a public version")
}

fn withdraw(target: Target, reason: Reason) {
  (packages, uploader, server) = connecting.with_uploader()
  site = withdrawing.withdraw(target, reason, packages, uploader, server)
  Console.print("{target} is withdrawn.")
  if site.stable?.number == target.version {
    Console.print(
      "The stable link stays on it, until the newest series has a good release with documentation,"
        + " or its own does."
    )
  }
}

pub fn main() -> u8 {
  // The exit code is the outcome's, so the claims on `run` are about what a script sees.
  claim if run returned _ { result == 0 }
  claim every run failed stop { result != 0 and result == stop.outcome.exit_code }

  options = cli.read<Options>("release") catch e { return cli.report(e) }
  run(options.command) catch Stop(stop) {
    for reason in stop.reasons { io.print_error("release: {reason}") }
    is_docs = options.command is :docs(_)
    io.print_error(if is_docs { stops.docs_advice(stop.outcome) } else { stop.outcome.advice })
    return stop.outcome.exit_code
  }

  0
}
