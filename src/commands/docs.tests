// `docs`, which puts up documentation without the builds.
import server/scenarios {
  Behavior, CommandResult, Peers, checkpoint, run_command, set_peer, set_peer_behavior,
  start_command, wait, write_file,
}
import ../fake_servers { Servers }
import ../samples { linux, source, windows }
import ../scenes {
  corrected_hash, docs_hash, docs_scene, expect_stop, fix_docs, publish, scene, sent_no_change,
  write_docs_folder, write_promise,
}

with scenarios
with Peers = Servers {}

const documented = "numlib 2.1.0 is documented.\n"

test "docs adds or replaces documentation, whoever uploaded, and a second run sends nothing" {
  docs_scene(() => {
    publish("2.0.0")
    if each(false, true) { publish("2.1.0") } else { Peers.preload_release("rebuilt") }

    since = checkpoint()
    expect run_command(fix_docs) == CommandResult { stdout: documented }
    expect Peers.documentation("2.1.0") == corrected_hash() and Peers.stable() == "2.1.0"
    expect Peers.documentation("2.0.0") == docs_hash("2.0.0")
    expect since.outgoing_calls("POST").is_empty()

    again = checkpoint()
    expect run_command(fix_docs) == CommandResult { stdout: documented }
    expect sent_no_change(again)
  })
}

test "docs changes nothing until all of the release is on the index" {
  docs_scene(() => {
    publish("2.0.0")
    (names, reason): (List<Str>, Str) = each(
      ([], "lists no file of numlib 2.1.0"),
      ([linux, windows], "doesn't list a source bundle of numlib 2.1.0"),
      ([linux, source], "doesn't list a build of numlib 2.1.0 for cp313-cp313-win_amd64"),
    )
    for name in names { Peers.preload(name) }
    since = checkpoint()
    expect run_command(fix_docs) == CommandResult {
      exit_code: 1,
      stderr: "release: the index {reason}\n"
        + "This run sent nothing. Once all of the release is on the index, run docs again.\n",
    }

    expect sent_no_change(since)
  })
}

test "docs takes a release with a late platform, or with another spelling of its version" {
  docs_scene(() => {
    publish("2.1.0")
    Peers.preload(windows.replace("win_amd64", "win_arm64"))
    write_docs_folder("fix", "2.1")
    expect run_command(fix_docs) == CommandResult { stdout: "numlib 2.1 is documented.\n" }
    expect Peers.documentation("2.1.0") == corrected_hash() and Peers.documentation("2.1") is none
  })
}

test "docs gives the stable link to no preview or older series" {
  docs_scene(() => {
    publish("2.1.0")
    (version, stable) = each(("2.0.1", "2.1.0"), ("2.2.0rc1", "2.1.0"), ("2.2.0", "2.2.0"))
    for name in [linux, windows, source] { Peers.preload(name.replace("2.1.0", version)) }
    write_docs_folder("fix", version)
    expect run_command(fix_docs).exit_code == 0
    expect Peers.documentation(version) == corrected_hash() and Peers.stable() == stable
  })
}

test "a server that fails gets the same tries and exit code from docs as from publish" {
  set_time_limit(120s)
  docs_scene(() => {
    Peers.preload_release()
    (peer, exit_code) = each(("index", 6), ("docs", 3))
    set_peer(peer, each(:status(401), :status(503), :drop))
    runs = [fix_docs, "publish new"].map(command => {
      since = checkpoint()
      ran = run_command(command)
      (ran, since.outgoing_calls("").count(call => call.peer == peer))
    })

    expect runs[0].0.exit_code == exit_code and runs[1].0.exit_code == exit_code
    expect runs[0].1 == runs[1].1
    expect runs[0].0.stderr.ends_with("run docs again.\n")
  })
}

test "docs doesn't succeed while the site refuses or loses its change" {
  set_time_limit(120s)
  docs_scene(() => {
    publish("2.1.0")
    refused: Text? = each("bundles", "versions.json", none)
    Peers.refused_puts = refused
    if refused is none { Peers.lost_saves = 6 }
    ran = run_command(fix_docs)
    expect ran.exit_code == 3 and ran.stdout == "" and ran.stderr.ends_with("run docs again.\n")
    expect Peers.documentation("2.1.0") == docs_hash("2.1.0") and Peers.lost_saves == 0

    Peers.refused_puts = none
    Peers.lost_saves = 5
    expect run_command(fix_docs).exit_code == 0 and Peers.documentation("2.1.0") == corrected_hash()
  })
}

test "docs changes no documentation if the release is deleted or yanked while it runs" {
  set_time_limit(120s)
  docs_scene(() => {
    publish("2.1.0")
    set_peer_behavior("docs", Behavior { delay: 10s })
    running = start_command(fix_docs)
    wait(5s + 10s * each(0..4))  // The site gets four calls before the save.
    is_yanked = each(false, true)
    if is_yanked { Peers.yank("2.1.0") } else { _ = Peers.files.remove(0) }
    expect running.wait_for_exit(1h) == if is_yanked { 7 } else { 3 }
    expect Peers.documentation("2.1.0") == docs_hash("2.1.0")
  })
}

test "docs doesn't mind what dist/ holds, or what's promised of its files" {
  scene(() => {
    expect run_command("publish new").exit_code == 0
    write_promise(`{"summary": "Fast sums"}`)
    write_file("new/dist/SHA256SUMS", "none\n")
    write_file("new/dist/{windows}", "not a wheel\n")
    expect run_command("docs new") == CommandResult { stdout: documented }
    expect_stop("INDEX_URL= docs new", 2, "INDEX_URL")
  })
}

test "docs ignores the upload's variables, even if they're wrong" {
  docs_scene(() => {
    publish("2.1.0")
    expect run_command("UPLOAD_URL=nowhere UPLOAD_TOKEN=' ' docs fix")
      == CommandResult { stdout: documented }
  })
}
