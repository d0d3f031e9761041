// Publishes a library's builds to an index that never allows replacement. README.md has the rest.
import cli
import io
import ./folders
import ./index { Index }
import ./publishing
import ./releases
import ./stops { Stop }
import ./verdicts

// Every upload is of a release that's fit, and is allowed by the latest listing of its project.
claim before Index.upload(_, folder, file) {
  releases.is_fit(folder.release.target, folder.release.promised, folder.release.files)
    and last Index.list(_, project) returned listing
    and project == folder.release.target.project
    and verdicts.may_upload(file, folder.release, listing)
}

// The calls that the rules name are the only ones that reach a server.
claim never uses network except [Index.list, Index.upload]

// Publishes a release to a package index, and updates its documentation to match.
data Options { command: Command }
Options is cli.Cli { command as "COMMAND" }

type Command =
  | check(folder: cli.File)    // check the folder, without calling any server
  | status(folder: cli.File)   // say whether the release can be finished, and change nothing
  | publish(folder: cli.File)  // upload whatever is missing

fn connect() -> Index {
  index.from_env() catch e { fail Stop(:bad_setting, "{e}") }
}

fn run(command: Command) {
  match command {
    :check(folder) => {
      release = folders.read(folder.path()).release
      Console.print("{release.target} is ready, with {release.files.size} files.")
    }
    :status(folder) => {
      packages = connect()
      release = folders.read(folder.path()).release
      publishing.status(release, packages)
      Console.print("{release.target} is published.")
    }
    :publish(path) => {
      packages = connect()
      folder = folders.read(path.path())
      publishing.upload_all(folder, packages)
      Console.print("{folder.release.target} is published.")
    }
  }
}

fn main() -> u8 {
  options = cli.read<Options>("release") catch e { return cli.report(e) }
  run(options.command) catch Stop(stop) {
    for reason in stop.reasons { io.print_error("release: {reason}") }
    io.print_error(stop.outcome.advice)
    return stop.outcome.exit_code
  }

  0
}
