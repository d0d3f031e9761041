// What `publish` does to the documentation site.
import json
import server/scenarios {
  Behavior, CommandResult, Peers, checkpoint, run_command, set_peer, set_peer_behavior,
  start_command, wait, write_file,
}
import ../fake_servers { Servers }
import ../samples { damaged, linux, macos, source, windows }
import ../scenes {
  corrected_hash, docs_hash, docs_scene, expect_stop, fix_docs, promise_late, publish, scene,
  sent_no_change,
}

with scenarios
with Peers = Servers {}

const published = "numlib 2.1.0 is published.\n"
const has_other_docs = "The site has other documentation for it. To replace that, run docs.\n"

test "previews and older series get documentation, but not the stable link" {
  scene(() => {
    for (version, stable) in [
      ("2.0.0", "2.0.0"),
      ("2.1.0rc1", "2.0.0"),
      ("2.1.0", "2.1.0"),
      ("2.0.1", "2.1.0"),
    ] {
      publish(version)
      expect Peers.stable() == stable and (Peers.site else "").contains("\"{version}\"")
    }
  })
}

test "documentation can be corrected after the release" {
  scene(() => {
    expect run_command("publish new").exit_code == 0
    corrected = samples.contents("corrected docs")
    write_file("new/docs.zip", corrected)
    expect run_command("status new") == CommandResult { stdout: published + has_other_docs }
    expect run_command("docs new").exit_code == 0
    expect run_command("status new") == CommandResult { stdout: published }
    expect (Peers.site else "").contains(fake_servers.hash(corrected))
  })
}

test "documentation that changes after it was checked is never stored" {
  scene(() => {
    set_peer_behavior("index", Behavior { delay: 10s })
    running = start_command("publish new")
    wait(5s)
    write_file("new/docs.zip", samples.contents("docs for 2.1.0", each("FIRST", "longer one")))
    expect running.wait_for_exit(1h) == 3 and running.stderr().contains("changed")
    expect Peers.bundles.is_empty() and Peers.site is none
  })
}

test "a release that the index stops listing gets no documentation" {
  scene(() => {
    set_peer_behavior("docs", Behavior { delay: 10s })
    running = start_command("publish new")
    wait(15s + 10s * each(0..3))  // The first call to the site comes before the uploads.
    set_peer("index", :status(404))
    expect running.wait_for_exit(1h) == 3 and running.stderr().contains("has stopped listing")
    expect Peers.site is none
  })
}

test "a refused bundle or save isn't a success" {
  scene(() => {
    Peers.refused_puts = each("bundles", "versions.json")
    expect_stop("publish new", 3, "the documentation server answered 403")
    expect Peers.site is none
    expect_stop("status new", 3, "the documentation doesn't match yet")

    Peers.refused_puts = none
    expect run_command("publish new").exit_code == 0
    expect Peers.documentation("2.1.0") == docs_hash("2.1.0")
  })
}

test "a release isn't called published if the site takes its saves and stores nothing" {
  scene(() => {
    Peers.lost_saves = 100
    ran = run_command("publish new")
    expect ran.exit_code == 3 and not ran.stdout.contains("published")
    expect ran.stderr.contains("versions.json was saved, but doesn't show the change")
    expect Peers.names() == [linux, windows, source] and Peers.lost_saves == 94
  })
}

test "a site with no strong ETag is left alone" {
  scene(() => {
    publish("2.0.0")
    Peers.etags = :weak
    expect_stop("publish new", 3, "no strong ETag")
    expect Peers.stable() == "2.0.0"
  })
}

test "a versions.json that can't be read is left alone" {
  scene(() => {
    damaged = each("<html>", `{}`)
    Peers.site = damaged
    expect_stop("publish new", 6, "versions.json")
    Peers.preload_release()
    expect_stop("publish new", 3, "versions.json")
    expect Peers.site == damaged
  })
}

test "publishing again doesn't undo a correction" {
  docs_scene(() => {
    expect run_command("publish new").exit_code == 0 and run_command(fix_docs).exit_code == 0
    since = checkpoint()
    ran = run_command("{each("publish", "status")} new")
    expect Peers.documentation("2.1.0") == corrected_hash()
    expect ran == CommandResult { stdout: published + has_other_docs }
    expect sent_no_change(since)
  })
}

test "publish adds documentation only where there's none, and does the rest either way" {
  set_time_limit(120s)
  scene(() => {
    publish("2.0.0")
    Peers.preload_release()
    had: Text? = each(none, docs_hash("2.1.0"), corrected_hash())
    if had is some(bundle) { Peers.bundles.add("{bundle}.zip") }
    stable = each("2.0.0", "2.1.0")
    entries = [("2.0.0", some(docs_hash("2.0.0"))), ("2.1.0", had)].map(((version, bundle)) => {
      json.object().put("version", version).put("bundle", bundle).put("withdrawn", false).finish()
    })

    Peers.site = json.object().put("stable", stable).raw_list("versions", entries).finish()
    is_late = each(false, true)
    if is_late { promise_late(macos) }

    is_other = had == corrected_hash()
    success = CommandResult { stdout: published + if is_other { has_other_docs } else { "" } }
    is_done = had is not none and stable == "2.1.0" and not is_late
    expect run_command("status new").exit_code == if is_done { 0 } else { 3 }

    since = checkpoint()
    ran = run_command("publish new")
    expect ran.exit_code == 0 and ran.stdout.ends_with(success.stdout)
    expect Peers.documentation("2.1.0") == (had else docs_hash("2.1.0"))
    expect Peers.stable() == "2.1.0" and run_command("status new") == success
    expect not is_other or since.outgoing_calls("PUT /numlib/bundles").is_empty()
  })
}

test "publish never links a bundle that it didn't store, if other documentation goes meanwhile" {
  docs_scene(() => {
    publish("2.1.0")
    expect run_command(fix_docs).exit_code == 0
    Peers.site = (Peers.site else "").replace(`"stable":"2.1.0",`, "")
    set_peer_behavior("docs", Behavior { delay: 10s })
    running = start_command("publish new")
    wait(15s)  // The site's second answer is on its way, and has the correction.
    Peers.site = none
    expect running.wait_for_exit(1h) == 3 and Peers.site is none
    expect run_command("publish new") == CommandResult { stdout: published }
  })
}

test "a correction stays, whichever of publish's calls to the site it comes after" {
  set_time_limit(120s)
  docs_scene(() => {
    Peers.preload_release()
    set_peer_behavior("docs", Behavior { delay: 10s })
    running = start_command("publish new")
    wait(5s + 10s * each(0..6))
    set_peer("docs", :ok)
    expect run_command(fix_docs).exit_code == 0
    expect running.wait_for_exit(1h) == 0 and Peers.documentation("2.1.0") == corrected_hash()
  })
}
