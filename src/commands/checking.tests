// A folder that isn't ready is refused, and nothing is sent from it.
import server/scenarios { CommandResult, Peers, checkpoint, remove_file, run_command, write_file }
import ../fake_servers { Servers }
import ../samples { damaged, linux, macos, promised, source, windows }
import ../scenes {
  expect_not_ready, expect_stop, offline_scene, promise_late, scene, write_build, write_manifest,
}

with scenarios
with Peers = Servers {}

test "a complete folder is ready, whatever is hidden in it" {
  scene(() => {
    write_file("new/dist/.gitignore", "*")
    expect run_command("check new")
      == CommandResult { stdout: "numlib 2.1.0 is ready, with 3 files.\n" }
  })
}

test "a missing build is named" {
  scene(() => {
    remove_file("new/dist/{windows}")
    expect run_command("check new") == CommandResult {
      exit_code: 1,
      stderr: "release: cp313-cp313-win_amd64 has no build\n"
        + "The folder isn't ready, so this run sent nothing.\n",
    }
  })
}

test "a missing source bundle is named" {
  scene(() => {
    remove_file("new/dist/{source}")
    expect_not_ready(["there's no source bundle"])
  })
}

test "a build that wasn't promised is named" {
  scene(() => {
    write_build(macos)
    expect_not_ready(["numlib-2.1.0-{macos}.whl isn't for any promised platform"])
  })
}

test "a platform can't have a build under both its old name and its new one" {
  scene(() => {
    (older, newer) = ("cp313-cp313-manylinux2014_x86_64", "cp313-cp313-manylinux_2_17_x86_64")
    promise_late(newer)
    write_build(older)
    expect_not_ready([
      "{newer} has several builds: numlib-2.1.0-{older}.whl, numlib-2.1.0-{newer}.whl",
    ])
  })
}

test "one build may keep the promise of two platforms" {
  scene(() => {
    write_manifest("new", "numlib", "2.1.0", promised + ["cp313-cp313-win32"])
    remove_file("new/dist/{windows}")
    write_build("cp313-cp313-win32.win_amd64")
    expect run_command("check new")
      == CommandResult { stdout: "numlib 2.1.0 is ready, with 3 files.\n" }
  })
}

test "a stray, empty or cut file is refused" {
  scene(() => {
    (name, size) = each((windows, 0), (windows, samples.contents(windows).size - 1), (source, 0))
    write_file("new/dist/{name}", samples.contents(name)[..size])
    expect_stop("check new", 1, "{name} isn't an archive, or is cut short")

    write_file("new/dist/build.log", "")
    expect_stop("check new", 1, "build.log isn't named like a wheel")
  })
}

test "a source bundle whose download broke off is never uploaded" {
  scene(() => {
    whole = samples.contents(source)
    write_file("new/dist/{source}", whole[..whole.size / 2])
    expect_stop("publish new", 1, "{source} isn't an archive, or is cut short")
    expect Peers.files.is_empty()
  })
}

test "no file of the folder passes if it's cut short, wherever the cut is" {
  scene(() => {
    path = each("dist/{windows}", "dist/{source}", "docs.zip")
    whole = samples.contents(path.trim_prefix("dist/"))
    for size in 0..whole.size {
      write_file("new/{path}", whole[..size])
      expect_stop("check new", 1, "isn't an archive, or is cut short")
    }

    write_file("new/{path}", whole)
    expect run_command("check new").exit_code == 0
  })
}

test "a zip that's damaged in the middle is never sent" {
  scene(() => {
    (folder, name) = each(("dist/", windows), ("dist/", "numlib-2.1.0.zip"), ("", "docs.zip"))
    if name == "numlib-2.1.0.zip" { remove_file("new/dist/{source}") }
    write_file("new/{folder}{name}", samples.contents(name))
    expect run_command("check new").exit_code == 0

    write_file("new/{folder}{name}", damaged(name))
    since = checkpoint()
    expect run_command("{each("check", "status", "publish")} new") == CommandResult {
      exit_code: 1,
      stderr: "release: {name} is damaged: text doesn't unpack to its recorded size and checksum\n"
        + "The folder isn't ready, so this run sent nothing.\n",
    }

    expect since.outgoing_calls("").is_empty()
  })
}

test "a wheel that's a copy of another under a new name is never sent" {
  scene(() => {
    (original, reason) = each(
      (linux, "has no Tag line for cp313-cp313-win_amd64 in its WHEEL file"),
      (
        windows.replace("2.1.0", "2.0.0"),
        "has numlib-2.0.0.dist-info, which doesn't match its name",
      ),
      ("docs.zip", "has no .dist-info folder at its top"),
    )
    write_file("new/dist/{windows}", samples.contents(original))
    since = checkpoint()
    expect run_command("{each("check", "status", "publish")} new") == CommandResult {
      exit_code: 1,
      stderr: "release: {windows} {reason}\nThe folder isn't ready, so this run sent nothing.\n",
    }

    expect since.outgoing_calls("").is_empty()
  })
}

test "every bad file is named at once" {
  scene(() => {
    leftover = windows.replace("2.1.0", "2.0.0")
    for name in [linux, windows] { write_file("new/dist/{name}", damaged(name)) }
    write_file("new/dist/{source}", "")
    write_file("new/dist/build.log", "")
    write_file("new/dist/{leftover}", samples.contents(leftover))
    write_file("new/docs.zip", damaged("docs.zip"))
    if each(false, true) { remove_file("new/docs.zip") }

    ran = run_command("publish new")
    expect ran.exit_code == 1 and ran.stderr.count("release: ") == 6
    for name in [linux, windows, source, "build.log", leftover, "docs.zip"] {
      expect ran.stderr.contains(name)
    }
  })
}

test "a mistake in release.json is named" {
  scene(() => {
    (manifest, reason) = each(
      (`{"project": "a b", "version": "1", "platforms": []}`, "a b isn't a project's name"),
      (`{"project": "a", "version": "1+cpu", "platforms": []}`, "1+cpu isn't a public version"),
      (`{"project": "a", "version": "1", "platforms": ["win32"]}`, "win32 isn't a platform"),
      (`{"project": "a", "version": "1", "platforms": [], "platfroms": []}`, "platfroms"),
    )
    write_file("new/release.json", manifest)
    expect_stop("check new", 1, reason)
    expect_stop("check nowhere", 1, "no such file")
  })
}

test "no server is called while a platform has no build" {
  scene(() => {
    remove_file("new/dist/{windows}")
    since = checkpoint()
    expect_stop("publish new", 1, "has no build")
    expect since.outgoing_calls("").is_empty()
  })
}

test "nothing is uploaded without the documentation" {
  scene(() => {
    remove_file("new/docs.zip")
    expect_stop("publish new", 1, "docs.zip")
    expect Peers.files.is_empty()
  })
}

test "a late platform needs its build, like any other" {
  offline_scene(() => {
    promise_late(macos)
    expect run_command("check new")
      == CommandResult { stdout: "numlib 2.1.0 is ready, with 4 files.\n" }

    remove_file("new/dist/numlib-2.1.0-{macos}.whl")
    expect_stop("check new", 1, "{macos} has no build")
  })
}
