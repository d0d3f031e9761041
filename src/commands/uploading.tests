// `publish` against an index that refuses uploads, loses its replies or lists them late.
import server/scenarios {
  Behavior, CommandResult, Peers, checkpoint, remove_file, run_command, set_peer, set_peer_behavior,
  start_command, wait, write_file,
}
import ../fake_servers { Servers, Stored }
import ../samples { linux, macos, source, windows }
import ../scenes { expect_stop, promise_late, refuse_uploads, scene }

with scenarios
with Peers = Servers {}

// The exit code that each gives in a 400, if the listing never shows the file.
table Phrase      | words: Str                            | exit_code: Int {
  been_used       | "This filename has already been used" | 4
  previously_used | "This filename was previously used"   | 4
  exists          | "File already exists"                 | 6
}

test "nothing is added to a release that has other bytes" {
  scene(() => {
    Peers.preload(windows, "rebuilt")
    expect_stop("publish new", 4, "{windows} with other bytes")
    expect Peers.names() == [windows]
  })
}

test "a name that was deleted means that the release must be withdrawn" {
  scene(() => {
    Peers.deleted = [windows]
    expect_stop("publish new", 4, "{windows} was deleted")
    expect Peers.names() == [linux]
  })
}

test "a used-up name condemns even a release that's out, but a build number gives a new name" {
  scene(() => {
    expect run_command("publish new").exit_code == 0
    promise_late(macos)
    (late, renamed) = ("numlib-2.1.0-{macos}.whl", "numlib-2.1.0-1-{macos}.whl")
    Peers.deleted = [late]
    expect_stop("publish new", 4, "{late} was deleted")

    remove_file("new/dist/{late}")
    write_file("new/dist/{renamed}", samples.contents(renamed))
    expect run_command("publish new").exit_code == 0
    expect Peers.names() == [linux, windows, source, renamed]
  })
}

test "after a refusal or an outage, the release can be finished" {
  scene(() => {
    (status, tries) = each((400, 1), (403, 1), (413, 1), (429, 12), (503, 12))
    Peers.preload(linux)
    set_peer("upload", :status(status))
    since = checkpoint()
    expect_stop("publish new", 3, "can't upload {windows}: the index answered {status}")
    expect since.outgoing_calls("POST").size == tries

    set_peer("upload", :ok)
    expect run_command("publish new").exit_code == 0
  })
}

test "a refusal that quotes the Summary isn't taken for one of the file's name" {
  scene(() => {
    summary = each("Caches previously used results", "Skips what already exists")
    words = "'{summary}' is an invalid value for Summary."
    refuse_uploads(400, words)
    start = Clock.now()
    expect run_command("publish new") == CommandResult {
      exit_code: 3,
      stderr: "release: can't upload {linux}: the index answered 400 {words}\n"
        + "The release can be finished. Keep the files that were uploaded, and run publish.\n",
    }

    expect Clock.now() - start < 1s
  })
}

test "only a whole phrase, in a 400 or a 409, says anything of a file's name" {
  set_time_limit(120s)
  scene(() => {
    (status, phrase) = (each(400, 409, 403), each(Phrase.all))
    var words = phrase.words.split(' ').list()
    cut = each(-1..words.size)
    if cut >= 0 { _ = words.remove(cut) }

    // The last of these has two phrases, and a name that's used up comes first.
    text = "<p>{words.join(" ")}.</p>"
    bodies: List<Text> = if cut < 0 {
      [text, text.upper_ascii(), "{text} file already exists"]
    } else {
      [text]
    }

    expected = match status {
      400 | 409 if cut < 0 and phrase.exit_code == 4 => 4
      409 => 6
      400 if cut < 0 => 6
      else => 3
    }

    for body in bodies {
      refuse_uploads(status, body)
      (since, start) = (checkpoint(), Clock.now())
      expect_stop("publish new", expected, "the index answered {status} {body}\n")
      expect since.outgoing_calls("POST").size == 1
      expect (Clock.now() - start < 1s) == (expected == 3)
    }
  })
}

test "a refusal's words are shown, whatever the next listing makes of it" {
  scene(() => {
    words = each("Too large", Phrase.exists.words, Phrase.been_used.words)
    set_peer_behavior("upload", Behavior { response: :status(400), body: words, delay: 10s })
    running = start_command("publish new")
    wait(5s)
    is_down = each(false, true)
    if is_down { set_peer("index", :status(503)) } else { Peers.preload(linux, "rebuilt") }
    expect running.wait_for_exit(1h) == if is_down { 6 } else { 4 }
    expect running.stderr().count("can't upload {linux}: the index answered 400 {words}") == 1
  })
}

test "a conflict that the listing doesn't explain decides nothing" {
  scene(() => {
    set_peer("upload", :status(409))
    since = checkpoint()
    expect_stop("publish new", 6, "says that it has {linux}, but doesn't list it")
    expect since.outgoing_calls("POST").size == 1
  })
}

test "the source bundle waits for a listing that lags" {
  scene(() => {
    Peers.listing_delay = 1m
    since = checkpoint()
    expect run_command("publish new").exit_code == 0
    expect since.outgoing_calls("POST").size == 3
  })
}

test "a file that exists but isn't listed doesn't count as done" {
  scene(() => {
    Peers.listing_delay = 1h
    expect_stop("publish new", 3, "accepted {linux}, but doesn't list it yet")
    expect_stop("publish new", 6, "says that it has {linux}, but doesn't list it")
    expect Peers.names() == [linux]
  })
}

test "a name that's taken leaves the release undecided, even if the listing then goes stale" {
  scene(() => {
    Peers.files = [Stored { name: windows, sha256: "another hash", listed_from: Clock.now() + 24h }]
    running = start_command("publish new")
    wait(5s)
    set_peer("index", :status(404))
    expect running.wait_for_exit(1h) == 6
    expect running.stderr().contains("says that it has {windows}, but doesn't list it")
  })
}

test "a name that's said to be used up doesn't condemn a release if it's listed with our bytes" {
  scene(() => {
    // Another volunteer's upload of the same file arrives just before ours.
    Peers.preload(linux)
    Peers.deleted = [windows]
    set_peer_behavior("upload", Behavior { delay: 10s })
    running = start_command("publish new")
    wait(5s)
    Peers.preload(windows)
    expect running.wait_for_exit(1h) == 0 and Peers.names() == [linux, windows, source]
  })
}

test "a name that's said to be used up doesn't condemn a release whose listing lags" {
  scene(() => {
    Peers.preload(linux)
    Peers.preload(windows)
    Peers.files[1].listed_from = Clock.now() + 10s
    Peers.deleted = [windows]
    expect run_command("publish new").exit_code == 0
  })
}

test "a file that's listed late is judged by its bytes, however the index refused its name" {
  set_time_limit(120s)
  scene(() => {
    (files, late) = ([linux, windows, source], each(0..3))
    (edition, exit_code) =
      each(("first", 0), ("rebuilt", if files[late] == source { 8 } else { 4 }))
    for name in files[..late] { Peers.preload(name) }
    Peers.preload(files[late], edition)
    if each(false, true) { Peers.deleted = [files[late]] }

    // An outage comes first, and may use up most of the run's tries.
    outage = each(0s, 2m)
    Peers.files[late].listed_from = Clock.now() + outage + each(1s, 3m)
    set_peer("upload", :status(503), optional: true)
    running = start_command("publish new")
    wait(outage)
    set_peer("upload", :ok, optional: true)
    expect running.wait_for_exit(1h) == exit_code
    expect exit_code == 0 or running.stderr().contains("with other bytes")
  })
}

test "a wrong INDEX_URL costs one file, and not all of them" {
  scene(() => {
    set_peer("index", :status(404))
    expect_stop("publish new", 3, "accepted {linux}, but doesn't list it yet")
    expect Peers.names() == [linux]
  })
}

test "an upload whose reply is lost isn't sent again" {
  scene(() => {
    set_peer_behavior("upload", Behavior { delay: 5m })
    since = checkpoint()
    expect run_command("publish new").exit_code == 0
    expect since.outgoing_calls("POST").size == 3
  })
}

test "a file that changes after it was checked never arrives" {
  scene(() => {
    set_peer_behavior("index", Behavior { delay: 10s })
    running = start_command("publish new")
    wait(5s)
    write_file("new/dist/{windows}", samples.contents(windows, each("FIRST", "1st", "longer one")))
    expect running.wait_for_exit(1h) == 3 and running.stderr().contains("changed")
    expect Peers.names() == [linux]
  })
}
