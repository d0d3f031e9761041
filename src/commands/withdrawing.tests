// `withdraw`, and what the other commands make of a withdrawal afterward.
import server/scenarios {
  Behavior, CommandResult, Peers, checkpoint, run_command, set_peer, set_peer_behavior,
  start_command, wait,
}
import ../fake_servers { Servers }
import ../samples { linux, source, windows }
import ../scenes {
  docs_hash, docs_scene, expect_stop, fix_docs, publish, refuse_uploads, scene, sent_no_change,
  withdrawal, write_folder,
}

with scenarios
with Peers = Servers {}

test "a spoiled release is withdrawn, and can't be finished afterward" {
  scene(() => {
    publish("2.0.0")
    Peers.preload(linux, "rebuilt")
    expect_stop("publish new", 4, "other bytes")
    expect Peers.yanked().is_empty()

    expect run_command(withdrawal("2.1.0"))
      == CommandResult { stdout: "numlib 2.1.0 is withdrawn.\n" }
    expect Peers.yanked() == [linux] and Peers.stable() == "2.0.0"
    expect Peers.marked() == ["2.1.0"] and Peers.documentation("2.1.0") is none

    write_folder("new", "2.1.0", "rebuilt")
    expect_stop("publish new", 5, "marked as withdrawn")
    expect not Peers.names().has(windows)
  })
}

test "the stable link falls back within its series, and no further" {
  scene(() => {
    for version in ["2.0.0", "2.1.0", "2.1.1", "2.2.0rc1"] { publish(version) }
    expect run_command(withdrawal("2.1.1")).exit_code == 0 and Peers.stable() == "2.1.0"

    last = run_command(withdrawal("2.1.0"))
    expect last.exit_code == 0 and last.stdout.contains("The stable link stays on it")
    expect Peers.stable() == "2.1.0"

    publish("2.1.2")
    expect Peers.stable() == "2.1.2"
  })
}

test "the stable link falls back within its series while a newer one lacks its documentation" {
  scene(() => {
    for version in ["2.1.0", "2.1.1"] { publish(version) }
    Peers.preload("numlib-2.2.0.tar.gz")
    expect run_command(withdrawal("2.1.1"))
      == CommandResult { stdout: "numlib 2.1.1 is withdrawn.\n" }
    expect Peers.stable() == "2.1.0"
    expect run_command("status 2.1.1").exit_code == 5
  })
}

test "withdraw says why the link stays, when a newer series lacks its documentation" {
  scene(() => {
    for version in ["2.0.0", "2.1.1"] { publish(version) }
    Peers.preload("numlib-2.2.0.tar.gz")
    ran = run_command(withdrawal("2.1.1"))
    expect ran.exit_code == 0 and Peers.stable() == "2.1.1"
    expect ran.stdout.contains("until the newest series has a good release with documentation")
    expect ran.stdout.contains("or its own does")
  })
}

test "the index is marked even while the documentation server is down" {
  scene(() => {
    for version in ["2.1.0", "2.1.1"] { publish(version) }
    set_peer("docs", :status(503))
    expect_stop(withdrawal("2.1.1"), 7, "can't read versions.json")
    expect Peers.yanked().size == 3

    set_peer("docs", :ok)
    expect run_command(withdrawal("2.1.1")).exit_code == 0 and Peers.stable() == "2.1.0"
  })
}

test "a release isn't called withdrawn if the site takes its saves and stores nothing" {
  scene(() => {
    publish("2.1.0")
    Peers.lost_saves = 100
    expect run_command(withdrawal("2.1.0")) == CommandResult {
      exit_code: 7,
      stdout: "The index has numlib 2.1.0 marked as withdrawn.\n",
      stderr: "release: versions.json was saved, but doesn't show the change\n"
        + "A withdrawal has begun, and isn't known to be finished. Run withdraw.\n",
    }

    expect Peers.yanked().size == 3 and Peers.marked().is_empty()
  })
}

test "a site that comes back after the index is marked is marked in the same run" {
  scene(() => {
    for version in ["2.1.0", "2.1.1"] { publish(version) }
    set_peer("docs", :status(403))
    set_peer_behavior("upload", Behavior { delay: 10s })
    running = start_command(withdrawal("2.1.1"))
    wait(5s)
    set_peer("docs", :ok)
    expect running.wait_for_exit(1h) == 0
    expect Peers.marked() == ["2.1.1"] and Peers.stable() == "2.1.0"
  })
}

test "an index with no call to withdraw can be marked by hand" {
  scene(() => {
    publish("2.1.0")
    set_peer("upload", :status(405))
    expect_stop(withdrawal("2.1.0"), 7, "mark the release on its web site")
    expect_stop("publish new", 7, "withdrawn on the documentation site, but not on the index")

    Peers.yank("2.1.0")
    expect run_command(withdrawal("2.1.0")).exit_code == 0
  })
}

test "a release that's yanked by hand isn't called withdrawn while the stable link is on it" {
  scene(() => {
    for version in ["2.1.0", "2.1.1"] { publish(version) }
    Peers.yank("2.1.1")
    expect run_command("status 2.1.1").exit_code == 7

    expect run_command(withdrawal("2.1.1")).exit_code == 0 and Peers.stable() == "2.1.0"
    expect run_command("status 2.1.1").exit_code == 5
  })
}

test "a release isn't called withdrawn while an upload that landed late can be installed" {
  scene(() => {
    Peers.preload(linux)
    expect run_command(withdrawal("2.1.0")).exit_code == 0
    Peers.preload(windows)
    expect_stop("publish new", 7, "doesn't list {windows} as withdrawn")
  })
}

test "an index that answers 200 and leaves a file unmarked hasn't withdrawn the release" {
  scene(() => {
    publish("2.1.0")
    Peers.unyankable = if each(false, true) { [windows] } else { [linux, windows, source] }
    set_peer("docs", each(:ok, :status(503)))
    ran = run_command(withdrawal("2.1.0"))
    expect ran.exit_code == 7 and ran.stdout == ""
    expect ran.stderr.contains("doesn't list {Peers.unyankable[0]} as withdrawn")

    Peers.unyankable = []
    set_peer("docs", :ok)
    expect run_command(withdrawal("2.1.0")).exit_code == 0 and Peers.yanked().size == 3
  })
}

test "a withdrawal waits for a listing that lags" {
  scene(() => {
    publish("2.1.0")
    Peers.listing_delay = 1m
    since = checkpoint()
    expect run_command(withdrawal("2.1.0")).exit_code == 0
    expect since.outgoing_calls("POST").size == 1
    expect_stop("status new", 5, "marked as withdrawn")
  })
}

test "a listing that goes missing or down doesn't confirm a withdrawal" {
  scene(() => {
    publish("2.1.0")
    set_peer_behavior("upload", Behavior { delay: 10s })
    running = start_command(withdrawal("2.1.0"))
    wait(5s)
    set_peer("index", each(:status(404), :status(503)))
    expect running.wait_for_exit(1h) == 7
  })
}

test "one listing that goes missing doesn't leave the stable link on a withdrawn release" {
  scene(() => {
    for version in ["2.1.0", "2.1.1"] { publish(version) }
    Peers.blanks = [false, true]
    expect run_command(withdrawal("2.1.1")).exit_code == 0 and Peers.stable() == "2.1.0"
  })
}

test "a mark that's only on the site outlasts later changes, and keeps the link away" {
  scene(() => {
    for version in ["2.1.0", "2.1.1"] { publish(version) }
    set_peer("upload", :status(405))
    expect run_command(withdrawal("2.1.1")).exit_code == 7

    set_peer("upload", :ok)
    publish("2.0.1")
    expect Peers.marked() == ["2.1.1"] and Peers.stable() == "2.1.0"
    for version in ["2.0.1", "2.1.0", "2.1.1"] {
      expect Peers.documentation(version) == docs_hash(version)
    }
  })
}

test "a release that's listed with an empty reason still gets withdrawn" {
  scene(() => {
    publish("2.1.0")
    Peers.mark_saved_versions()
    Peers.live_as = `""`
    expect run_command(withdrawal("2.1.0")).exit_code == 0
    expect Peers.yanked() == [linux, windows, source]
  })
}

// PEP 691 has installers skip a file only if its `yanked` is truthy.
test "every command sees a mark on the index just where an installer does" {
  set_time_limit(120s)
  docs_scene(() => {
    Peers.live_as = each("false", "null", `""`, "0", "-0.0", "[]", `{}`)
    expect run_command("publish new").exit_code == 0 and Peers.stable() == "2.1.0"
    expect run_command("status new").exit_code == 0 and run_command(fix_docs).exit_code == 0

    // An index that takes the call and marks nothing hasn't withdrawn the release.
    Peers.unyankable = [windows]
    expect run_command(withdrawal("2.1.0")).exit_code == 7
    expect run_command("status new").exit_code == 7

    Peers.unyankable = []
    expect run_command(withdrawal("2.1.0")).exit_code == 0 and Peers.yanked().size == 3
    for mark in ["true", `"wrong sums"`, `" "`, `"false"`, "1", "[0]", `{"reason": ""}`] {
      Peers.yanked_as = mark
      expect run_command("status new").exit_code == 5
    }
  })
}

test "a mistyped version changes nothing" {
  scene(() => {
    publish("2.1.0")
    since = checkpoint()
    expect_stop(withdrawal("2.10"), 1, "the index lists no file of numlib 2.10")
    expect_stop(withdrawal("two"), 2, "two isn't a public version")
    expect_stop("withdraw num/lib 2.1.0 --reason none", 2, "num/lib isn't a project's name")
    expect_stop("withdraw numlib 2.1.0", 2, "--reason")
    expect sent_no_change(since)
  })
}

test "a refused withdrawal shows the index's words" {
  scene(() => {
    Peers.preload(linux)
    refuse_uploads(each(400, 403), "Only an owner may yank")
    expect_stop(withdrawal("2.1.0"), 7, "Only an owner may yank")
  })
}
