// These tests run the real main on a simulated machine.
import json
import server/scenarios { CommandResult, remove_file, run_command, write_file }
import ./samples { linux, promised, source, windows }

with scenarios

// Writes the folder for one version of numlib.
fn write_folder(folder: Str, version: Str, edition: Str = "first") {
  manifest = json.object().put("project", "NumLib").put("version", version)
  write_file("{folder}/release.json", manifest.put("platforms", promised).finish())
  for sample in [linux, windows, source] {
    name = sample.replace("2.1.0", version)
    write_file("{folder}/dist/{name}", samples.contents(name, edition))
  }
}

// Each scene begins with numlib 2.1.0 in the folder `new`.
fn scene(story: fn()) {
  scenarios.run(main, autostart: false, () => {
    write_folder("new", "2.1.0")
    story()
  })
}

fn expect_stop(command: Str, exit_code: Int, reason: Str) {
  ran = run_command(command)
  expect ran.stderr.contains(reason)
  expect ran.exit_code == exit_code
}

// ## Checking a folder

test "a complete folder is ready, whatever is hidden in it" {
  scene(() => {
    write_file("new/dist/.gitignore", "*")
    expect run_command("check new")
      == CommandResult { stdout: "numlib 2.1.0 is ready, with 3 files.\n" }
  })
}

test "a missing build is named" {
  scene(() => {
    remove_file("new/dist/{windows}")
    expect run_command("check new") == CommandResult {
      exit_code: 1,
      stderr: "release: cp313-cp313-win_amd64 has no build\n"
        + "The folder isn't ready, so this run sent nothing.\n",
    }
  })
}

test "a stray, empty or cut file is refused" {
  scene(() => {
    (name, size) = each((windows, 0), (windows, samples.contents(windows).size - 1), (source, 0))
    write_file("new/dist/{name}", samples.contents(name)[..size])
    expect_stop("check new", 1, "{name} isn't an archive, or is cut short")

    write_file("new/dist/build.log", "")
    expect_stop("check new", 1, "build.log isn't named like a wheel")
  })
}

test "a mistake in release.json is named" {
  scene(() => {
    (manifest, reason) = each(
      (`{"project": "a b", "version": "1", "platforms": []}`, "a b isn't a project's name"),
      (`{"project": "a", "version": "1+cpu", "platforms": []}`, "1+cpu isn't a public version"),
      (`{"project": "a", "version": "1", "platforms": ["win32"]}`, "win32 isn't a platform"),
      (`{"project": "a", "version": "1", "platforms": [], "platfroms": []}`, "platfroms"),
    )
    write_file("new/release.json", manifest)
    expect_stop("check new", 1, reason)
    expect_stop("check nowhere", 1, "no such file")
  })
}
