// How a release stands, by what the index lists. `status` and `publish` judge this alike.
import server/scenarios {
  Behavior, CommandResult, Peers, checkpoint, run_command, set_peer_behavior,
}
import ../fake_servers { Servers }
import ../samples { linux, macos, promised, source, windows }
import ../scenes { expect_stop, promise_late, publish, scene, sent_no_change, write_folder }

with scenarios
with Peers = Servers {}

test "status says what's left, until nothing is" {
  scene(() => {
    for name in [linux, windows, source] {
      expect_stop("status new", 3, "{name} isn't on the index yet")
      Peers.preload(name)
    }

    expect_stop("status new", 3, "the documentation doesn't match yet")
    expect Peers.site is none and Peers.bundles.is_empty()

    expect run_command("publish new").exit_code == 0
    expect run_command("status new") == CommandResult { stdout: "numlib 2.1.0 is published.\n" }
  })
}

test "status says why a release must be withdrawn" {
  scene(() => {
    Peers.preload(linux, "rebuilt")
    Peers.preload("numlib-2.1-py3-none-any.whl")
    expect run_command("status new") == CommandResult {
      exit_code: 4,
      stderr: "release: the index has {linux} with other bytes\n"
        + "release: the index has numlib-2.1-py3-none-any.whl, which isn't in the folder\n"
        + "These files can't finish the release. Withdraw it, and use a new version.\n",
    }
  })
}

test "a whole release from other files is left alone, and isn't to be withdrawn" {
  scene(() => {
    expect run_command("publish new").exit_code == 0
    late = windows.replace("win_amd64", "win_arm64")
    reasons = if each(false, true) {
      Peers.preload(late)
      "release: the index has {late}, which isn't in the folder\n"
    } else {
      write_folder("new", "2.1.0", "rebuilt")
      [linux, windows, source]
        .map(name => "release: the index has {name} with other bytes\n")
        .join("")
    }

    since = checkpoint()
    expect run_command("{each("status", "publish")} new") == CommandResult {
      exit_code: 8,
      stderr: reasons
        + "The index already has a whole release from other files. Don't withdraw it for this.\n",
    }

    expect sent_no_change(since)
  })
}

test "a late platform doesn't get a published release condemned" {
  scene(() => {
    expect run_command("publish new").exit_code == 0
    write_folder("new", "2.1.0", "rebuilt")
    promise_late(macos)

    since = checkpoint()
    conflicts = [linux, windows, source].map(name => "the index has {name} with other bytes")
    reasons = conflicts + ["the index doesn't list a build of numlib 2.1.0 for {macos}"]
    expect run_command("{each("status", "publish")} new") == CommandResult {
      exit_code: 8,
      stderr: reasons.map(reason => "release: {reason}\n").join("")
        + "Don't withdraw it for this. Add those platforms beside the index's own files,"
        + " or in a new version.\n",
    }

    expect sent_no_change(since)

    // That advice works.
    write_folder("new", "2.1.0")
    promise_late(macos)
    expect run_command("publish new").exit_code == 0 and Peers.files.size == 4
  })
}

test "other files condemn a release only if the index lacks a source bundle, or has no build" {
  set_time_limit(120s)
  scene(() => {
    // Each has what the index may list, and whether that provides the promised file.
    (its_linux, its_windows, its_source) = (
      each(
        (linux, true),
        (linux.replace("2_28", "2_34"), false),
        (linux.replace("2.1.0", "2.0.0"), false),
      ),
      each(
        (windows, true),
        ("NumLib-2.1-1-cp313-cp313-win32.win_amd64.whl", true),
        (windows.replace("2.1.0", "2.1.0rc1"), false),
      ),
      each((source, true), ("numlib-2.1.zip", true), ("numlib-2.0.0.tar.gz", false)),
    )
    for name in [its_linux.0, its_windows.0, its_source.0] { Peers.preload(name, "rebuilt") }
    has_build = not its_linux.0.contains("2.0.0") or its_windows.1
    if not has_build and not its_source.1 { return }  // The index has no file of this version.

    is_late = each(false, true)
    if is_late { promise_late(macos) }

    since = checkpoint()
    ran = run_command("{each("status", "publish")} new")
    is_out = has_build and its_source.1
    expect ran.exit_code == if is_out { 8 } else { 4 }
    expect sent_no_change(since)

    lacks = [not its_linux.1, not its_windows.1, is_late]
    for at, platform in promised + [macos] {
      expect ran.stderr.contains("a build of numlib 2.1.0 for {platform}") == (is_out and lacks[at])
    }

    expect ran.stderr.contains("Withdraw it") == not is_out
    expect ran.stderr.contains("whole") == (is_out and not lacks.has(true))
    expect ran.stderr.contains("beside the index's own files") == (is_out and lacks.has(true))
  })
}

test "an index that's down or garbled decides nothing" {
  scene(() => {
    Peers.preload(linux)  // The project has to exist, or its page is a 404.
    set_peer_behavior(
      "index",
      each(
        Behavior { response: :status(503) },
        Behavior { response: :status(403) },
        Behavior { body: "<html>" },
        Behavior { body: `{}` },
      ),
    )
    expect_stop("status new", 6, "can't read the index")
  })
}

test "the listing is read in each form that an index may give it" {
  scene(() => {
    Peers.preload(linux)  // The project has to exist, or its page is a 404.
    hash = fake_servers.hash(samples.contents(source)).upper_ascii()
    (fields, exit_code) = each(
      (`"hashes": {"sha256": "HASH"}`, 3),
      (`"hashes": {"sha256": "HASH"}, "yanked": null`, 3),
      (`"hashes": {"sha256": "HASH"}, "yanked": "wrong sums"`, 7),
      (`"hashes": {"sha256": "HASH"}, "yanked": true`, 7),
      (`"hashes": {"md5": "00"}`, 6),
      (`"hashes": {"sha256": ""}`, 6),
    )
    ancient = `{"filename": "numlib-0.1.win32.exe", "hashes": {}}`
    ours = "\{\"filename\": \"{source}\", {fields.replace("HASH", hash)}\}"
    set_peer_behavior("index", Behavior { body: "\{\"files\": [{ancient}, {ours}]\}" })
    expect run_command("status new").exit_code == exit_code
  })
}

test "an old file with a dash in its version isn't taken for another release's" {
  scene(() => {
    Peers.preload(each("numlib-1.0-3.tar.gz", "numlib-0.9.solaris-2.10.tar.gz"))
    publish("2.1.0")
    expect Peers.stable() == "2.1.0"
    publish("3.0.0")
  })
}
