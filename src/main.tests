// These tests run the real main on a simulated machine, against fake servers.
import tasks
import server/scenarios {
  Behavior, CommandResult, Peers, checkpoint, remove_file, run_command, set_peer, set_peer_behavior,
  start_command, wait, write_file,
}
import ./fake_servers { Servers }
import ./samples { damaged, linux, source, windows }
import ./scenes {
  corrected_hash, docs_hash, docs_scene, expect_stop, fix_docs, offline_scene, publish,
  refuse_uploads, scene, sent_no_change, server_settings, withdrawal, write_docs_folder,
  write_folder,
}

with scenarios
with Peers = Servers {}

// ## Withdrawing

test "a spoiled release is withdrawn, and can't be finished afterward" {
  scene(() => {
    publish("2.0.0")
    Peers.preload(linux, "rebuilt")
    expect_stop("publish new", 4, "other bytes")
    expect Peers.yanked().is_empty()

    expect run_command(withdrawal("2.1.0"))
      == CommandResult { stdout: "numlib 2.1.0 is withdrawn.\n" }
    expect Peers.yanked() == [linux] and Peers.stable() == "2.0.0"
    expect Peers.marked() == ["2.1.0"] and Peers.documentation("2.1.0") is none

    write_folder("new", "2.1.0", "rebuilt")
    expect_stop("publish new", 5, "marked as withdrawn")
    expect not Peers.names().has(windows)
  })
}

test "the stable link falls back within its series, and no further" {
  scene(() => {
    for version in ["2.0.0", "2.1.0", "2.1.1", "2.2.0rc1"] { publish(version) }
    expect run_command(withdrawal("2.1.1")).exit_code == 0 and Peers.stable() == "2.1.0"

    last = run_command(withdrawal("2.1.0"))
    expect last.exit_code == 0 and last.stdout.contains("The stable link stays on it")
    expect Peers.stable() == "2.1.0"

    publish("2.1.2")
    expect Peers.stable() == "2.1.2"
  })
}

test "the stable link falls back within its series while a newer one lacks its documentation" {
  scene(() => {
    for version in ["2.1.0", "2.1.1"] { publish(version) }
    Peers.preload("numlib-2.2.0.tar.gz")
    expect run_command(withdrawal("2.1.1"))
      == CommandResult { stdout: "numlib 2.1.1 is withdrawn.\n" }
    expect Peers.stable() == "2.1.0"
    expect run_command("status 2.1.1").exit_code == 5
  })
}

test "withdraw says why the link stays, when a newer series lacks its documentation" {
  scene(() => {
    for version in ["2.0.0", "2.1.1"] { publish(version) }
    Peers.preload("numlib-2.2.0.tar.gz")
    ran = run_command(withdrawal("2.1.1"))
    expect ran.exit_code == 0 and Peers.stable() == "2.1.1"
    expect ran.stdout.contains("until the newest series has a good release with documentation")
    expect ran.stdout.contains("or its own does")
  })
}

test "the index is marked even while the documentation server is down" {
  scene(() => {
    for version in ["2.1.0", "2.1.1"] { publish(version) }
    set_peer("docs", :status(503))
    expect_stop(withdrawal("2.1.1"), 7, "can't read versions.json")
    expect Peers.yanked().size == 3

    set_peer("docs", :ok)
    expect run_command(withdrawal("2.1.1")).exit_code == 0 and Peers.stable() == "2.1.0"
  })
}

test "a release isn't called withdrawn if the site takes its saves and stores nothing" {
  scene(() => {
    publish("2.1.0")
    Peers.lost_saves = 100
    expect run_command(withdrawal("2.1.0")) == CommandResult {
      exit_code: 7,
      stdout: "The index has numlib 2.1.0 marked as withdrawn.\n",
      stderr: "release: versions.json was saved, but doesn't show the change\n"
        + "A withdrawal has begun, and isn't known to be finished. Run withdraw.\n",
    }

    expect Peers.yanked().size == 3 and Peers.marked().is_empty()
  })
}

test "a site that comes back after the index is marked is marked in the same run" {
  scene(() => {
    for version in ["2.1.0", "2.1.1"] { publish(version) }
    set_peer("docs", :status(403))
    set_peer_behavior("upload", Behavior { delay: 10s })
    running = start_command(withdrawal("2.1.1"))
    wait(5s)
    set_peer("docs", :ok)
    expect running.wait_for_exit(1h) == 0
    expect Peers.marked() == ["2.1.1"] and Peers.stable() == "2.1.0"
  })
}

test "an index with no call to withdraw can be marked by hand" {
  scene(() => {
    publish("2.1.0")
    set_peer("upload", :status(405))
    expect_stop(withdrawal("2.1.0"), 7, "mark the release on its web site")
    expect_stop("publish new", 7, "withdrawn on the documentation site, but not on the index")

    Peers.yank("2.1.0")
    expect run_command(withdrawal("2.1.0")).exit_code == 0
  })
}

test "a release that's yanked by hand isn't called withdrawn while the stable link is on it" {
  scene(() => {
    for version in ["2.1.0", "2.1.1"] { publish(version) }
    Peers.yank("2.1.1")
    expect run_command("status 2.1.1").exit_code == 7

    expect run_command(withdrawal("2.1.1")).exit_code == 0 and Peers.stable() == "2.1.0"
    expect run_command("status 2.1.1").exit_code == 5
  })
}

test "a release isn't called withdrawn while an upload that landed late can be installed" {
  scene(() => {
    Peers.preload(linux)
    expect run_command(withdrawal("2.1.0")).exit_code == 0
    Peers.preload(windows)
    expect_stop("publish new", 7, "doesn't list {windows} as withdrawn")
  })
}

test "an index that answers 200 and leaves a file unmarked hasn't withdrawn the release" {
  scene(() => {
    publish("2.1.0")
    Peers.unyankable = if each(false, true) { [windows] } else { [linux, windows, source] }
    set_peer("docs", each(:ok, :status(503)))
    ran = run_command(withdrawal("2.1.0"))
    expect ran.exit_code == 7 and ran.stdout == ""
    expect ran.stderr.contains("doesn't list {Peers.unyankable[0]} as withdrawn")

    Peers.unyankable = []
    set_peer("docs", :ok)
    expect run_command(withdrawal("2.1.0")).exit_code == 0 and Peers.yanked().size == 3
  })
}

test "a withdrawal waits for a listing that lags" {
  scene(() => {
    publish("2.1.0")
    Peers.listing_delay = 1m
    since = checkpoint()
    expect run_command(withdrawal("2.1.0")).exit_code == 0
    expect since.outgoing_calls("POST").size == 1
    expect_stop("status new", 5, "marked as withdrawn")
  })
}

test "a listing that goes missing or down doesn't confirm a withdrawal" {
  scene(() => {
    publish("2.1.0")
    set_peer_behavior("upload", Behavior { delay: 10s })
    running = start_command(withdrawal("2.1.0"))
    wait(5s)
    set_peer("index", each(:status(404), :status(503)))
    expect running.wait_for_exit(1h) == 7
  })
}

test "one listing that goes missing doesn't leave the stable link on a withdrawn release" {
  scene(() => {
    for version in ["2.1.0", "2.1.1"] { publish(version) }
    Peers.blanks = [false, true]
    expect run_command(withdrawal("2.1.1")).exit_code == 0 and Peers.stable() == "2.1.0"
  })
}

test "a mark that's only on the site outlasts later changes, and keeps the link away" {
  scene(() => {
    for version in ["2.1.0", "2.1.1"] { publish(version) }
    set_peer("upload", :status(405))
    expect run_command(withdrawal("2.1.1")).exit_code == 7

    set_peer("upload", :ok)
    publish("2.0.1")
    expect Peers.marked() == ["2.1.1"] and Peers.stable() == "2.1.0"
    for version in ["2.0.1", "2.1.0", "2.1.1"] {
      expect Peers.documentation(version) == docs_hash(version)
    }
  })
}

test "a release that's listed with an empty reason still gets withdrawn" {
  scene(() => {
    publish("2.1.0")
    Peers.mark_saved_versions()
    Peers.live_as = `""`
    expect run_command(withdrawal("2.1.0")).exit_code == 0
    expect Peers.yanked() == [linux, windows, source]
  })
}

// PEP 691 has installers skip a file only if its `yanked` is truthy.
test "every command sees a mark on the index just where an installer does" {
  set_time_limit(120s)
  docs_scene(() => {
    Peers.live_as = each("false", "null", `""`, "0", "-0.0", "[]", `{}`)
    expect run_command("publish new").exit_code == 0 and Peers.stable() == "2.1.0"
    expect run_command("status new").exit_code == 0 and run_command(fix_docs).exit_code == 0

    // An index that takes the call and marks nothing hasn't withdrawn the release.
    Peers.unyankable = [windows]
    expect run_command(withdrawal("2.1.0")).exit_code == 7
    expect run_command("status new").exit_code == 7

    Peers.unyankable = []
    expect run_command(withdrawal("2.1.0")).exit_code == 0 and Peers.yanked().size == 3
    for mark in ["true", `"wrong sums"`, `" "`, `"false"`, "1", "[0]", `{"reason": ""}`] {
      Peers.yanked_as = mark
      expect run_command("status new").exit_code == 5
    }
  })
}

test "a mistyped version changes nothing" {
  scene(() => {
    publish("2.1.0")
    since = checkpoint()
    expect_stop(withdrawal("2.10"), 1, "the index lists no file of numlib 2.10")
    expect_stop(withdrawal("two"), 2, "two isn't a public version")
    expect_stop("withdraw num/lib 2.1.0 --reason none", 2, "num/lib isn't a project's name")
    expect_stop("withdraw numlib 2.1.0", 2, "--reason")
    expect sent_no_change(since)
  })
}

test "a refused withdrawal shows the index's words" {
  scene(() => {
    Peers.preload(linux)
    refuse_uploads(each(400, 403), "Only an owner may yank")
    expect_stop(withdrawal("2.1.0"), 7, "Only an owner may yank")
  })
}

// ## Failures, and several people at once
// The fake servers check the rules at every call.

fn exit_codes_of(commands: [Text]) -> List<Int> {
  tasks.map(commands, command => run_command(command).exit_code)
}

test "whatever fails, a good release is never condemned, and can be finished" {
  set_time_limit(120s)
  scene(() => {
    ran = simulate(() => run_command("publish new"))
    expect ran.exit_code is not (4 | 5 | 7)
    if ran.exit_code == 0 { expect Peers.stable() == "2.1.0" }

    expect run_command("publish new").exit_code == 0
    expect Peers.names() == [linux, windows, source] and Peers.stable() == "2.1.0"
  })
}

test "whatever fails, a withdrawal can be finished" {
  set_time_limit(120s)
  scene(() => {
    for version in ["2.1.0", "2.1.1"] { publish(version) }
    ran = simulate(() => run_command(withdrawal("2.1.1")))
    if ran.exit_code != 0 { expect run_command(withdrawal("2.1.1")).exit_code == 0 }
    expect Peers.yanked().size == 3 and Peers.stable() == "2.1.0"
  })
}

test "whatever fails, docs succeeds only if the site has changed, and can be run again" {
  set_time_limit(120s)
  docs_scene(() => {
    publish("2.1.0")
    since = checkpoint()
    ran = simulate(() => run_command(fix_docs))
    expect ran.exit_code is not (4 | 5 | 7 | 8)
    if ran.exit_code == 0 { expect Peers.documentation("2.1.0") == corrected_hash() }

    expect run_command(fix_docs).exit_code == 0 and Peers.documentation("2.1.0") == corrected_hash()
    expect since.outgoing_calls("POST").is_empty()
  })
}

test "whichever listings go missing for a moment, the stable link ends up in the right place" {
  set_time_limit(120s)
  scene(() => {
    for version in ["2.1.0", "2.1.1"] { publish(version) }
    write_folder("next", "2.1.2")
    (command, stable) = each((withdrawal("2.1.1"), "2.1.0"), ("publish next", "2.1.2"))

    // The first listing is there, since a run that starts with a 404 can only believe it.
    Peers.blanks = [false]
    for _ in 0..5 { Peers.blanks.push(each(false, true)) }
    expect run_command(command).exit_code == 0 and Peers.stable() == stable
  })
}

test "however many saves are lost, in whole or in part, success means that the site has changed" {
  set_time_limit(120s)
  scene(() => {
    for version in ["2.1.0", "2.1.1"] { publish(version) }
    write_folder("next", "2.1.2")

    // `withdraw` tries the site both before and after the index.
    (command, tries, exit_code, stable) =
      each(("publish next", 6, 3, "2.1.2"), (withdrawal("2.1.1"), 12, 7, "2.1.0"))
    lost = each(1, tries - 1, tries)
    Peers.lost_saves = lost
    Peers.loses_only_link = each(false, true)
    expect (run_command(command).exit_code, Peers.stable() else "")
      == if lost < tries { (0, stable) } else { (exit_code, "2.1.1") }
    expect run_command(command).exit_code == 0 and Peers.stable() == stable
  })
}

test "a release that's marked just after its documentation is saved isn't called published" {
  scene(() => {
    set_peer_behavior("docs", Behavior { delay: 10s })
    running = start_command("publish new")
    while Peers.site is none { wait(1s) }
    Peers.mark_saved_versions()
    expect running.wait_for_exit(1h) == 7
  })
}

test "of two volunteers with different builds, one publishes and the other adds nothing" {
  set_time_limit(120s)
  scene(() => {
    write_folder("rival", "2.1.0", "rebuilt")
    commands: List<Text> = ["publish new", "publish rival"]
    set_peer("upload", :flaky(30))
    _ = simulate(only: [], () => exit_codes_of(commands))

    set_peer("upload", :ok)
    expect exit_codes_of(commands).sorted() == [0, 8]
    expect Peers.names() == [linux, windows, source]
  })
}

test "two series that are published at once both get their documentation" {
  set_time_limit(120s)
  scene(() => {
    write_folder("old", "2.0.1")
    expect simulate(only: [], () => exit_codes_of(["publish new", "publish old"])) == [0, 0]
    expect Peers.stable() == "2.1.0" and (Peers.site else "").contains("2.0.1")
  })
}

test "two withdrawals and a publish at once lose neither a mark nor documentation" {
  set_time_limit(120s)
  scene(() => {
    for version in ["2.1.0", "2.1.1", "2.1.2"] { publish(version) }
    write_folder("old", "2.0.1")
    commands: List<Text> = [withdrawal("2.1.1"), withdrawal("2.1.2"), "publish old"]
    expect simulate(only: [], () => exit_codes_of(commands)) == [0, 0, 0]
    expect Peers.marked() == ["2.1.1", "2.1.2"] and Peers.yanked().size == 6
    expect Peers.stable() == "2.1.0" and Peers.documentation("2.0.1") == docs_hash("2.0.1")
  })
}

test "docs, a withdrawal and a publish at once lose neither a mark nor documentation" {
  set_time_limit(120s)
  docs_scene(() => {
    for version in ["2.1.0", "2.1.1"] { publish(version) }
    write_folder("old", "2.0.1")
    commands: List<Text> = [fix_docs, withdrawal("2.1.1"), "publish old"]
    expect simulate(only: [], () => exit_codes_of(commands)) == [0, 0, 0]
    expect Peers.marked() == ["2.1.1"] and Peers.stable() == "2.1.0"
    expect Peers.documentation("2.1.0") == corrected_hash()
    expect Peers.documentation("2.0.1") == docs_hash("2.0.1")
  })
}

test "of docs and a publish of the same release at once, docs has the last word" {
  set_time_limit(120s)
  docs_scene(() => {
    Peers.preload_release()
    expect simulate(only: [], () => exit_codes_of([fix_docs, "publish new"])) == [0, 0]
    expect Peers.documentation("2.1.0") == corrected_hash() and Peers.stable() == "2.1.0"
  })
}

test "a publish that has read the index can't move the link to what's withdrawn meanwhile" {
  scene(() => {
    publish("2.0.0")
    Peers.preload(linux)

    // The withdrawal happens while each of the publish's listings in turn is on its way.
    set_peer_behavior("index", Behavior { delay: 10s })
    running = start_command("publish new")
    wait(5s + 10s * each(0..5))
    set_peer("index", :ok)
    expect run_command(withdrawal("2.1.0")).exit_code == 0
    expect running.wait_for_exit(1h) == 7 and Peers.stable() == "2.0.0"
  })
}

// ## Arguments and variables

test "a missing setting is named" {
  name = each("INDEX_URL", "UPLOAD_URL", "DOCS_URL")
  others = server_settings().filter(setting => not setting.starts_with(name))
  scenarios.run(main, autostart: false, settings: others.map(setting => setting[..]), () => {
    expect_stop("status new", 2, "{name} isn't set")
  })
}

test "docs checks release.json and docs.zip before any variable" {
  offline_scene(() => {
    (version, platform, reason) = each(
      ("2.1.0+local", "cp313-cp313-win_amd64", "2.1.0+local isn't a public version"),
      ("2.1.0", "windows", "windows isn't a platform"),
    )
    write_docs_folder("fix", version, [platform])
    expect_stop("docs fix", 1, reason)

    write_docs_folder("fix", "2.1.0")
    expect_stop("docs fix", 2, "INDEX_URL")
    expect_stop("check fix", 1, "dist")

    write_file("fix/docs.zip", damaged("docs.zip"))
    expect_stop("docs fix", 1, "docs.zip is damaged")
    remove_file("fix/docs.zip")
    expect_stop("docs fix", 1, "docs.zip")
  })
}

test "docs names the first variable that's missing or wrong, and only that one" {
  docs_scene(() => {
    (settings, name) = each(
      ("INDEX_URL= DOCS_URL= DOCS_TOKEN=", "INDEX_URL"),
      ("INDEX_URL=index.example DOCS_URL=", "INDEX_URL"),
      ("INDEX_URL=https://index.example/a/../b DOCS_URL=", "INDEX_URL"),
      ("DOCS_URL= DOCS_TOKEN=", "DOCS_URL"),
      ("DOCS_URL=docs.example DOCS_TOKEN=", "DOCS_URL"),
      ("DOCS_URL=https://docs.example/a/../b DOCS_TOKEN=", "DOCS_URL"),
      ("DOCS_URL=http://docs.example", "DOCS_URL"),
      ("DOCS_TOKEN=", "DOCS_TOKEN"),
      ("DOCS_TOKEN='Bearer docs-secret'", "DOCS_TOKEN"),
    )
    since = checkpoint()
    ran = run_command("{settings} {fix_docs}")
    variables = ["INDEX_URL", "UPLOAD_URL", "UPLOAD_TOKEN", "DOCS_URL", "DOCS_TOKEN"]
    expect ran.exit_code == 2 and variables.filter(word => ran.stderr.contains(word)) == [name]
    expect since.outgoing_calls("").is_empty()
  })
}

test "an empty reason is refused before any variable is read" {
  offline_scene(() => {
    (reason, fault) = each(
      ("", "--reason"),
      ("   ", "--reason"),
      ("\t \r\n", "--reason"),
      ("wrong sums", "INDEX_URL"),
      (" x\n", "INDEX_URL"),
    )
    ran = run_command("withdraw numlib 2.1.1 --reason '{reason}'")
    expect ran.exit_code == 2 and ran.stdout == ""
    expect ["--reason", "INDEX_URL"].filter(name => ran.stderr.contains(name)) == [fault]
  })
}

test "the help has docs" {
  scene(() => { expect run_command("--help").stdout.contains("docs FOLDER") })
}
