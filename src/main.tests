// The arguments and the variables. The other tests of main are in commands/, by subject.
import server/scenarios { CommandResult, Peers, checkpoint, remove_file, run_command, write_file }
import ./fake_servers { Servers }
import ./samples { damaged, windows }
import ./scenes {
  docs_scene, expect_stop, fix_docs, offline_scene, scene, server_settings, withdrawal,
  write_docs_folder,
}

with scenarios
with Peers = Servers {}

test "a missing setting is named" {
  name = each("INDEX_URL", "UPLOAD_URL", "DOCS_URL")
  others = server_settings().filter(setting => not setting.starts_with(name))
  scenarios.run(main, autostart: false, settings: others.map(setting => setting[..]), () => {
    expect_stop("status new", 2, "{name} isn't set")
  })
}

test "status and publish read the variables before the folder" {
  offline_scene(() => {
    remove_file("new/dist/{windows}")
    expect run_command("{each("status", "publish")} new") == CommandResult {
      exit_code: 2,
      stderr: "release: INDEX_URL isn't set\nThis run sent nothing.\n",
    }
  })
}

test "docs checks release.json and docs.zip before any variable" {
  offline_scene(() => {
    (version, platform, reason) = each(
      ("2.1.0+local", "cp313-cp313-win_amd64", "2.1.0+local isn't a public version"),
      ("2.1.0", "windows", "windows isn't a platform"),
    )
    write_docs_folder("fix", version, [platform])
    expect_stop("docs fix", 1, reason)

    write_docs_folder("fix", "2.1.0", [])
    expect_stop("docs fix", 1, "no platform is promised")

    write_docs_folder("fix", "2.1.0")
    expect_stop("docs fix", 2, "INDEX_URL")
    expect_stop("check fix", 1, "dist")

    write_file("fix/docs.zip", damaged("docs.zip"))
    expect_stop("docs fix", 1, "docs.zip is damaged")
    remove_file("fix/docs.zip")
    expect_stop("docs fix", 1, "docs.zip")
  })
}

test "docs names the first variable that's missing or wrong, and only that one" {
  docs_scene(() => {
    (settings, name) = each(
      ("INDEX_URL= DOCS_URL= DOCS_TOKEN=", "INDEX_URL"),
      ("INDEX_URL=index.example DOCS_URL=", "INDEX_URL"),
      ("INDEX_URL=https://index.example/a/../b DOCS_URL=", "INDEX_URL"),
      ("DOCS_URL= DOCS_TOKEN=", "DOCS_URL"),
      ("DOCS_URL=docs.example DOCS_TOKEN=", "DOCS_URL"),
      ("DOCS_URL=https://docs.example/a/../b DOCS_TOKEN=", "DOCS_URL"),
      ("DOCS_URL=http://docs.example", "DOCS_URL"),
      ("DOCS_TOKEN=", "DOCS_TOKEN"),
      ("DOCS_TOKEN='Bearer docs-secret'", "DOCS_TOKEN"),
    )
    since = checkpoint()
    ran = run_command("{settings} {fix_docs}")
    variables = ["INDEX_URL", "UPLOAD_URL", "UPLOAD_TOKEN", "DOCS_URL", "DOCS_TOKEN"]
    expect ran.exit_code == 2 and variables.filter(word => ran.stderr.contains(word)) == [name]
    expect since.outgoing_calls("").is_empty()
  })
}

test "each command has its own words for an address that can't be used" {
  docs_scene(() => {
    (settings, from_docs, from_others) = each(
      ("INDEX_URL=https://index.example/a/../b", "INDEX_URL: a site's address", "a site's address"),
      ("INDEX_URL=https://index.example/a/../b UPLOAD_TOKEN=", "INDEX_URL:", `"UPLOAD_TOKEN":`),
      ("DOCS_URL=https://docs.example/a/../b", "DOCS_URL: a site's address", "a site's address"),
      ("DOCS_URL=https://docs.example/a/../b DOCS_TOKEN=", "DOCS_URL:", `"DOCS_TOKEN":`),
      ("DOCS_URL=http://docs.example", "DOCS_URL has to be an https://", `"DOCS_TOKEN":`),
    )
    expect_stop("{settings} docs fix", 2, "release: {from_docs}")
    for command in ["status new", "publish new", withdrawal("2.1.0")] {
      expect_stop("{settings} {command}", 2, "release: {from_others}")
    }
  })
}

test "an empty reason is refused before any variable is read" {
  offline_scene(() => {
    (reason, fault) = each(
      ("", "--reason"),
      ("   ", "--reason"),
      ("\t \r\n", "--reason"),
      ("wrong sums", "INDEX_URL"),
      (" x\n", "INDEX_URL"),
    )
    ran = run_command("withdraw numlib 2.1.1 --reason '{reason}'")
    expect ran.exit_code == 2 and ran.stdout == ""
    expect ["--reason", "INDEX_URL"].filter(name => ran.stderr.contains(name)) == [fault]
  })
}

test "withdraw refuses a local version before any variable is read" {
  offline_scene(() => expect_stop(withdrawal("2.1.0+cpu"), 2, "2.1.0+cpu isn't a public version"))
}

test "the help has docs" {
  scene(() => { expect run_command("--help").stdout.contains("docs FOLDER") })
}
