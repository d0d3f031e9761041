import ./samples { file, linux, listed, promised, source, windows }

fn verdict(listing: [Listed]) -> Verdict {
  decide(samples.assemble(promised, [linux, windows, source]), listing)
}

expect verdict([]) == :can_finish([file(linux), file(windows), file(source)])
expect verdict([listed(windows)]) == :can_finish([file(linux), file(source)])
expect verdict([listed(source), listed(linux), listed(windows)]) == :finished

test "other versions don't matter" {
  other = Listed { ..listed("numlib-2.1.0rc1.tar.gz"), sha256: none, is_marked: true }
  expect verdict([other]) == verdict([])
}

test "the right name with other bytes can never be finished" {
  rebuilt = Listed { ..listed(windows), sha256: "another hash" }
  expect verdict([listed(linux), rebuilt]) == :must_withdraw([rebuilt])
  expect verdict([listed(linux), rebuilt, listed(source)]) == :leave_alone([rebuilt])
  expect verdict([rebuilt, listed(source)]) == :leave_alone([rebuilt])
}

test "a file that the folder doesn't have spoils the release, however its version is spelled" {
  stranger = listed(each("numlib-2.1.tar.gz", "numlib-2.1.0-1-cp313-cp313-win_amd64.whl"))
  expect verdict([stranger]) == :must_withdraw([stranger])
}

test "a file with no hash is neither done nor a reason to withdraw" {
  unhashed = Listed { ..listed(windows), sha256: none }
  expect verdict([listed(linux), unhashed, listed(source)]) == :unverified([unhashed])
}

test "one withdrawn file withdraws the release" {
  expect verdict([listed(linux), Listed { ..listed(windows), is_marked: true }]) == :marked
}

test "a release's gaps are named, and only its own version's files fill them" {
  release = samples.assemble(promised, [linux, windows, source])
  others = [listed("numlib-2.0.0.tar.gz"), listed(windows.replace("2.1.0", "2.1.0rc1"))]
  expect gaps(release.target, release.promised, [listed(linux), others[0], others[1]])
    == ["a build of numlib 2.1.0 for cp313-cp313-win_amd64", "a source bundle of numlib 2.1.0"]

  unhashed = Listed { ..listed("numlib-2.1.zip"), sha256: none }
  expect gaps(release.target, release.promised, [listed(linux), listed(windows), unhashed]) == []
}
