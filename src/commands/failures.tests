// Simulated failures, and several people at once.
// The fake servers check the rules at every call.
import tasks
import server/scenarios {
  Behavior, Peers, checkpoint, run_command, set_peer, set_peer_behavior, start_command, wait,
}
import ../fake_servers { Servers }
import ../samples { linux, source, windows }
import ../scenes {
  corrected_hash, docs_hash, docs_scene, fix_docs, publish, scene, withdrawal, write_folder,
}

with scenarios
with Peers = Servers {}

fn exit_codes_of(commands: [Text]) -> List<Int> {
  tasks.map(commands, command => run_command(command).exit_code)
}

test "whatever fails, a good release is never condemned, and can be finished" {
  set_time_limit(120s)
  scene(() => {
    ran = simulate(() => run_command("publish new"))
    expect ran.exit_code is not (4 | 5 | 7)
    if ran.exit_code == 0 { expect Peers.stable() == "2.1.0" }

    expect run_command("publish new").exit_code == 0
    expect Peers.names() == [linux, windows, source] and Peers.stable() == "2.1.0"
  })
}

test "whatever fails, a withdrawal can be finished" {
  set_time_limit(120s)
  scene(() => {
    for version in ["2.1.0", "2.1.1"] { publish(version) }
    ran = simulate(() => run_command(withdrawal("2.1.1")))
    if ran.exit_code != 0 { expect run_command(withdrawal("2.1.1")).exit_code == 0 }
    expect Peers.yanked().size == 3 and Peers.stable() == "2.1.0"
  })
}

test "whatever fails, docs succeeds only if the site has changed, and can be run again" {
  set_time_limit(120s)
  docs_scene(() => {
    publish("2.1.0")
    since = checkpoint()
    ran = simulate(() => run_command(fix_docs))
    expect ran.exit_code is not (4 | 5 | 7 | 8)
    if ran.exit_code == 0 { expect Peers.documentation("2.1.0") == corrected_hash() }

    expect run_command(fix_docs).exit_code == 0 and Peers.documentation("2.1.0") == corrected_hash()
    expect since.outgoing_calls("POST").is_empty()
  })
}

test "whichever listings go missing for a moment, the stable link ends up in the right place" {
  set_time_limit(120s)
  scene(() => {
    for version in ["2.1.0", "2.1.1"] { publish(version) }
    write_folder("next", "2.1.2")
    (command, stable) = each((withdrawal("2.1.1"), "2.1.0"), ("publish next", "2.1.2"))

    // The first listing is there, since a run that starts with a 404 can only believe it.
    Peers.blanks = [false]
    for _ in 0..5 { Peers.blanks.push(each(false, true)) }
    expect run_command(command).exit_code == 0 and Peers.stable() == stable
  })
}

test "however many saves are lost, in whole or in part, success means that the site has changed" {
  set_time_limit(120s)
  scene(() => {
    for version in ["2.1.0", "2.1.1"] { publish(version) }
    write_folder("next", "2.1.2")

    // `withdraw` tries the site both before and after the index.
    (command, tries, exit_code, stable) =
      each(("publish next", 6, 3, "2.1.2"), (withdrawal("2.1.1"), 12, 7, "2.1.0"))
    lost = each(1, tries - 1, tries)
    Peers.lost_saves = lost
    Peers.loses_only_link = each(false, true)
    expect (run_command(command).exit_code, Peers.stable() else "")
      == if lost < tries { (0, stable) } else { (exit_code, "2.1.1") }
    expect run_command(command).exit_code == 0 and Peers.stable() == stable
  })
}

test "a release that's marked just after its documentation is saved isn't called published" {
  scene(() => {
    set_peer_behavior("docs", Behavior { delay: 10s })
    running = start_command("publish new")
    while Peers.site is none { wait(1s) }
    Peers.mark_saved_versions()
    expect running.wait_for_exit(1h) == 7
  })
}

test "of two volunteers with different builds, one publishes and the other adds nothing" {
  set_time_limit(120s)
  scene(() => {
    write_folder("rival", "2.1.0", "rebuilt")
    commands: List<Text> = ["publish new", "publish rival"]
    set_peer("upload", :flaky(30))
    _ = simulate(only: [], () => exit_codes_of(commands))

    set_peer("upload", :ok)
    expect exit_codes_of(commands).sorted() == [0, 8]
    expect Peers.names() == [linux, windows, source]
  })
}

test "two series that are published at once both get their documentation" {
  set_time_limit(120s)
  scene(() => {
    write_folder("old", "2.0.1")
    expect simulate(only: [], () => exit_codes_of(["publish new", "publish old"])) == [0, 0]
    expect Peers.stable() == "2.1.0" and (Peers.site else "").contains("2.0.1")
  })
}

test "two withdrawals and a publish at once lose neither a mark nor documentation" {
  set_time_limit(120s)
  scene(() => {
    for version in ["2.1.0", "2.1.1", "2.1.2"] { publish(version) }
    write_folder("old", "2.0.1")
    commands: List<Text> = [withdrawal("2.1.1"), withdrawal("2.1.2"), "publish old"]
    expect simulate(only: [], () => exit_codes_of(commands)) == [0, 0, 0]
    expect Peers.marked() == ["2.1.1", "2.1.2"] and Peers.yanked().size == 6
    expect Peers.stable() == "2.1.0" and Peers.documentation("2.0.1") == docs_hash("2.0.1")
  })
}

test "docs, a withdrawal and a publish at once lose neither a mark nor documentation" {
  set_time_limit(120s)
  docs_scene(() => {
    for version in ["2.1.0", "2.1.1"] { publish(version) }
    write_folder("old", "2.0.1")
    commands: List<Text> = [fix_docs, withdrawal("2.1.1"), "publish old"]
    expect simulate(only: [], () => exit_codes_of(commands)) == [0, 0, 0]
    expect Peers.marked() == ["2.1.1"] and Peers.stable() == "2.1.0"
    expect Peers.documentation("2.1.0") == corrected_hash()
    expect Peers.documentation("2.0.1") == docs_hash("2.0.1")
  })
}

test "of docs and a publish of the same release at once, docs has the last word" {
  set_time_limit(120s)
  docs_scene(() => {
    Peers.preload_release()
    expect simulate(only: [], () => exit_codes_of([fix_docs, "publish new"])) == [0, 0]
    expect Peers.documentation("2.1.0") == corrected_hash() and Peers.stable() == "2.1.0"
  })
}

test "a publish that has read the index can't move the link to what's withdrawn meanwhile" {
  scene(() => {
    publish("2.0.0")
    Peers.preload(linux)

    // The withdrawal happens while each of the publish's listings in turn is on its way.
    set_peer_behavior("index", Behavior { delay: 10s })
    running = start_command("publish new")
    wait(5s + 10s * each(0..5))
    set_peer("index", :ok)
    expect run_command(withdrawal("2.1.0")).exit_code == 0
    expect running.wait_for_exit(1h) == 7 and Peers.stable() == "2.0.0"
  })
}
