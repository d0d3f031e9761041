// When uploads may begin, and which comes first: a mark, other files or an outage.
import server/scenarios {
  Behavior, Peers, checkpoint, run_command, set_peer, set_peer_behavior, start_command, wait,
}
import ../fake_servers { Servers }
import ../samples { linux, source, windows }
import ../scenes { docs_scene, expect_stop, fix_docs, scene, sent_no_change, withdrawal }

with scenarios
with Peers = Servers {}

// How the site answers, and whether a mark can be read from that within the usual six tries.
table SiteFault | is_readable: Bool {
  weak_etag     | true
  no_etag       | true
  one_error     | true
  five_errors   | true
  six_errors    | false
  denied        | false
  dropped       | false
  odd_entry     | false
}

fn set_site(fault: SiteFault, is_marked: Bool) {
  Peers.preload_site("2.1.0", is_marked)
  match fault {
    :weak_etag => Peers.etags = :weak
    :no_etag => Peers.etags = :absent
    :one_error => Peers.failed_reads = 1
    :five_errors => Peers.failed_reads = 5
    :six_errors => Peers.failed_reads = 6
    :denied => set_peer("docs", :status(401))
    :dropped => set_peer("docs", :drop)
    :odd_entry =>
      Peers.site = (Peers.site else "").replace("[", `[{"version": "2.0", "withdrawn": "old"}, `)
  }
}

// ## Marks

test "a release whose withdrawal has reached only the site gets no more files" {
  scene(() => {
    Peers.preload(linux)
    set_peer("upload", :status(405))
    expect run_command(withdrawal("2.1.0")).exit_code == 7

    set_peer("upload", :ok)
    expect_stop("{each("status", "publish")} new", 7, "withdrawn on the documentation site")
    expect Peers.names() == [linux]
  })
}

test "any mark stops a release, and only every mark makes it withdrawn" {
  set_time_limit(120s)
  scene(() => {
    files = [linux, windows, source].first_items(each(1..=3))
    for name in files { Peers.preload(name) }
    yanks = each(0..=files.size)
    for at in 0..yanks { Peers.files[at].is_yanked = true }
    is_on_site = each(false, true)
    Peers.preload_site("2.1", is_marked: is_on_site)
    if yanks == 0 and not is_on_site { return }  // That's no withdrawal.

    since = checkpoint()
    expected = if is_on_site and yanks == files.size { 5 } else { 7 }
    expect run_command("{each("status", "publish")} new").exit_code == expected
    expect sent_no_change(since)
  })
}

test "docs gives a withdrawn release the exit code that publish does, and changes nothing" {
  set_time_limit(120s)
  docs_scene(() => {
    files = [linux, windows, source].first_items(each(1, 3))
    for name in files { Peers.preload(name) }
    yanks = each(0..=files.size)
    for at in 0..yanks { Peers.files[at].is_yanked = true }
    is_on_site = each(false, true)
    if is_on_site { Peers.preload_site("2.1", is_marked: true) }

    if yanks == 0 and not is_on_site { return }  // That's no withdrawal.

    since = checkpoint()
    ran = run_command(fix_docs)
    expect ran.exit_code == if is_on_site and yanks == files.size { 5 } else { 7 }
    expect not ran.stderr.contains("Run withdraw")
    expect sent_no_change(since)
    expect run_command("publish new").exit_code == ran.exit_code
  })
}

test "a version that the index has no file of isn't found, even if the site has it marked" {
  docs_scene(() => {
    Peers.preload_site("2.1", is_marked: true)
    expect_stop(fix_docs, 1, "the index lists no file of numlib 2.1.0")
  })
}

test "a withdrawn mark comes before a whole release from other files" {
  scene(() => {
    Peers.preload_release("rebuilt")
    (is_on_index, is_on_site, exit_code) = each((true, false, 7), (false, true, 7), (true, true, 5))
    if is_on_index { Peers.yank("2.1.0") }
    if is_on_site { Peers.preload_site("2.1", is_marked: true) }

    expect run_command("{each("status", "publish")} new").exit_code == exit_code
  })
}

test "a mark comes first even if it and another's file appear while the command runs" {
  scene(() => {
    Peers.preload_release()
    set_peer_behavior("docs", Behavior { delay: 10s })
    running = start_command("{each("status", "publish")} new")
    wait(5s)  // The site's first answer is on its way, so only its second can show a mark.
    Peers.preload(windows.replace("win_amd64", "win_arm64"))
    Peers.files[3].listed_from = Clock.now() + 10s
    is_on_site = each(false, true)
    if is_on_site { Peers.preload_site("2.1", is_marked: true) }

    expect running.wait_for_exit(1h) == if is_on_site { 7 } else { 8 }
  })
}

// ## A site that answers badly

test "however the site answers, files go up only once it has been read, and has no mark" {
  set_time_limit(120s)
  scene(() => {
    present: List<Text> = each([], [linux], [linux, windows])
    for name in present { Peers.preload(name) }
    (fault, is_marked) = (each(SiteFault.all), each(false, true))
    set_site(fault, is_marked)

    command = each("status", "publish")
    since = checkpoint()
    ran = run_command("{command} new")
    if is_marked or not fault.is_readable {
      expect sent_no_change(since) and Peers.names() == present
      expect ran.exit_code == if fault.is_readable { 7 } else { 6 }
      expect ran.stderr.contains("withdrawn on the documentation site") == fault.is_readable
      expect ran.stderr.contains("versions.json") == not fault.is_readable
    } else if command == "publish" {
      expect Peers.names() == [linux, windows, source]
      has_strong_etag = fault is :one_error | :five_errors
      expect ran.exit_code == if has_strong_etag { 0 } else { 3 }
      expect has_strong_etag or since.outgoing_calls("PUT").is_empty()
    } else {
      expect ran.exit_code == 3
    }
  })
}

test "with nothing to upload, a mark that can be read comes first, and otherwise the index does" {
  set_time_limit(120s)
  docs_scene(() => {
    // What the index has, and the exit codes of status, publish and docs if the site isn't read.
    (count, edition, is_yanked, unread) = each(
      (3, "first", false, [6, 3, 3]),
      (3, "first", true, [7, 7, 7]),
      (3, "rebuilt", false, [8, 8, 3]),
      (1, "rebuilt", false, [4, 4, 1]),
    )
    for name in [linux, windows, source].first_items(count) { Peers.preload(name, edition) }
    if is_yanked { Peers.yank("2.1.0") }

    fault = each(SiteFault.all)
    since = checkpoint()
    for at, command in ["status new", "publish new", fix_docs] {
      set_site(fault, true)
      expect run_command(command).exit_code
        == if not fault.is_readable { unread[at] } else if is_yanked { 5 } else { 7 }
    }

    expect sent_no_change(since)
  })
}

test "a documentation server that fails holds up the uploads, and then the documentation" {
  scene(() => {
    set_peer("docs", each(:status(401), :status(503), :drop))
    expect_stop("publish new", 6, "can't read versions.json")
    expect Peers.files.is_empty()

    Peers.preload_release()
    expect_stop("publish new", 3, "can't read versions.json")
    expect run_command("status new").exit_code == 6

    set_peer("docs", :ok)
    expect run_command("publish new").exit_code == 0 and Peers.stable() == "2.1.0"
  })
}

test "without a strong ETag, withdraw counts the site's mark, but never saves one" {
  scene(() => {
    Peers.preload(linux)
    is_marked = each(false, true)
    set_site(each(SiteFault.weak_etag, SiteFault.no_etag), is_marked)
    since = checkpoint()
    ran = run_command(withdrawal("2.1.0"))
    expect ran.exit_code == if is_marked { 0 } else { 7 }
    expect ran.stderr.contains("no strong ETag") == not is_marked
    expect Peers.yanked() == [linux] and since.outgoing_calls("PUT").is_empty()
  })
}
