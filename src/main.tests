// These tests run the real main on a simulated machine, against fake servers.
import json
import server/scenarios {
  Behavior, CommandResult, Peers, peer_address, remove_file, run_command, set_peer,
  set_peer_behavior, write_file,
}
import ./fake_servers { Servers }
import ./samples { linux, promised, source, windows }

with scenarios
with Peers = Servers {}

// Writes the folder for one version of numlib.
fn write_folder(folder: Str, version: Str, edition: Str = "first") {
  manifest = json.object().put("project", "NumLib").put("version", version)
  write_file("{folder}/release.json", manifest.put("platforms", promised).finish())
  for sample in [linux, windows, source] {
    name = sample.replace("2.1.0", version)
    write_file("{folder}/dist/{name}", samples.contents(name, edition))
  }
}

// Each scene begins with numlib 2.1.0 in the folder `new`.
fn scene(story: fn()) {
  settings: [Str] = ["INDEX_URL={peer_address("index")}/simple"]
  scenarios.run(main, autostart: false, settings: settings, () => {
    write_folder("new", "2.1.0")
    story()
  })
}

fn expect_stop(command: Str, exit_code: Int, reason: Str) {
  ran = run_command(command)
  expect ran.stderr.contains(reason)
  expect ran.exit_code == exit_code
}

// ## Checking a folder

test "a complete folder is ready, whatever is hidden in it" {
  scene(() => {
    write_file("new/dist/.gitignore", "*")
    expect run_command("check new")
      == CommandResult { stdout: "numlib 2.1.0 is ready, with 3 files.\n" }
  })
}

test "a missing build is named" {
  scene(() => {
    remove_file("new/dist/{windows}")
    expect run_command("check new") == CommandResult {
      exit_code: 1,
      stderr: "release: cp313-cp313-win_amd64 has no build\n"
        + "The folder isn't ready, so this run sent nothing.\n",
    }
  })
}

test "a stray, empty or cut file is refused" {
  scene(() => {
    (name, size) = each((windows, 0), (windows, samples.contents(windows).size - 1), (source, 0))
    write_file("new/dist/{name}", samples.contents(name)[..size])
    expect_stop("check new", 1, "{name} isn't an archive, or is cut short")

    write_file("new/dist/build.log", "")
    expect_stop("check new", 1, "build.log isn't named like a wheel")
  })
}

test "a mistake in release.json is named" {
  scene(() => {
    (manifest, reason) = each(
      (`{"project": "a b", "version": "1", "platforms": []}`, "a b isn't a project's name"),
      (`{"project": "a", "version": "1+cpu", "platforms": []}`, "1+cpu isn't a public version"),
      (`{"project": "a", "version": "1", "platforms": ["win32"]}`, "win32 isn't a platform"),
      (`{"project": "a", "version": "1", "platforms": [], "platfroms": []}`, "platfroms"),
    )
    write_file("new/release.json", manifest)
    expect_stop("check new", 1, reason)
    expect_stop("check nowhere", 1, "no such file")
  })
}

// ## Asking how a release stands

test "status says what's left, until nothing is" {
  scene(() => {
    for name in [linux, windows, source] {
      expect_stop("status new", 3, "{name} isn't on the index yet")
      Peers.preload(name)
    }

    expect run_command("status new") == CommandResult { stdout: "numlib 2.1.0 is published.\n" }
  })
}

test "status says why a release must be withdrawn" {
  scene(() => {
    Peers.preload(linux, "rebuilt")
    Peers.preload("numlib-2.1.zip")
    expect run_command("status new") == CommandResult {
      exit_code: 4,
      stderr: "release: the index has {linux} with other bytes\n"
        + "release: the index has numlib-2.1.zip, which isn't in the folder\n"
        + "These files can't finish the release. Withdraw it, and use a new version.\n",
    }
  })
}

test "an index that's down or garbled decides nothing" {
  scene(() => {
    Peers.preload(linux)  // The project has to exist, or its page is a 404.
    set_peer_behavior(
      "index",
      each(
        Behavior { response: :status(503) },
        Behavior { response: :status(403) },
        Behavior { body: "<html>" },
        Behavior { body: `{}` },
      ),
    )
    expect_stop("status new", 6, "can't read the index")
  })
}

test "the listing is read in each form that an index may give it" {
  scene(() => {
    Peers.preload(linux)  // The project has to exist, or its page is a 404.
    hash = fake_servers.hash(samples.contents(source)).upper_ascii()
    (fields, exit_code) = each(
      (`"hashes": {"sha256": "HASH"}`, 3),
      (`"hashes": {"sha256": "HASH"}, "yanked": null`, 3),
      (`"hashes": {"sha256": "HASH"}, "yanked": "wrong sums"`, 5),
      (`"hashes": {"sha256": "HASH"}, "yanked": true`, 5),
      (`"hashes": {"md5": "00"}`, 6),
      (`"hashes": {"sha256": ""}`, 6),
    )
    ancient = `{"filename": "numlib-0.1.win32.exe", "hashes": {}}`
    ours = "\{\"filename\": \"{source}\", {fields.replace("HASH", hash)}\}"
    set_peer_behavior("index", Behavior { body: "\{\"files\": [{ancient}, {ours}]\}" })
    expect run_command("status new").exit_code == exit_code
  })
}

test "a missing setting is named" {
  scenarios.run(main, autostart: false, () => expect_stop("status new", 2, "INDEX_URL isn't set"))
}
