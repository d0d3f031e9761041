// Each file's metadata: what `describe` shows, what's refused, and what an upload carries.
import server/scenarios { CommandResult, Peers, checkpoint, remove_file, run_command, write_file }
import ../fake_servers { Servers }
import ../packing
import ../samples { damaged, full_metadata, linux, python, source, windows }
import ../scenes {
  expect_not_ready, offline_scene, scene, sent_no_change, write_metadata, write_promise,
}

with scenarios
with Peers = Servers {}

// ## Describing

test "describe shows the first build's fields as they would be sent" {
  offline_scene(() => {
    write_metadata(linux, full_metadata)

    // This source bundle comes before the builds in order of name.
    remove_file("new/dist/{source}")
    write_metadata("NumLib-2.1.tar.gz", samples.identity + python)
    expect run_command("describe new") == CommandResult {
      stdout: """
        {linux}
        metadata_version: 2.4
        name: numlib
        version: 2.1.0
        summary: Fast sums
        license: Copyright the numlib authors.
        {"        "}
                Terms: use it freely.
        classifiers: Topic :: Scientific/Engineering
        project_urls: Source, https://numlib.example/source
        classifiers: Typing :: Typed
        requires_python: >=3.13
        requires_dist: blas>=1
        requires_dist: pytest; extra == "test"
        description_content_type: text/markdown
        description: 151 bytes

        """,
    }
  })
}

test "describe shows the file that's named, with its values as it spells them" {
  offline_scene(() => {
    remove_file("new/dist/{source}")
    pkg_info = "metadata-version: 2.2\r\nNAME:NumLib\r\nVersion:   2.1\r\n"
      + "requires-python: >= 3.13\r\nHome-page: https://numlib.example\r\n\r\n\n\n"
    bundle = packing.zip([
      ("numlib-2.1.0/numlib.egg-info/PKG-INFO", samples.identity.replace("2.1.0", "2.0.0")),
      ("numlib-2.1.0/PKG-INFO", pkg_info),
    ])
    write_file("new/dist/numlib-2.1.0.zip", bundle)
    expect run_command("describe new --file numlib-2.1.0.zip") == CommandResult {
      stdout: "numlib-2.1.0.zip\nmetadata_version: 2.2\nname: NumLib\nversion: 2.1\n"
        + "requires_python: >= 3.13\nhome_page: https://numlib.example\n",
    }
  })
}

test "describe names a file that isn't there, unless the folder isn't ready" {
  offline_scene(() => {
    name = each("numlib-2.1.0.zip", "docs.zip", "dist/{source}")
    expect run_command("describe new --file {name}") == CommandResult {
      exit_code: 2,
      stderr: "release: the release has no file named {name} in dist/\nThis run sent nothing.\n",
    }

    remove_file("new/dist/{windows}")
    refusal = run_command("check new")
    expect refusal.exit_code == 1 and run_command("describe new --file {name}") == refusal
  })
}

// ## Refusing

test "a renamed source bundle is never sent" {
  scene(() => {
    remove_file("new/dist/{source}")
    name = each(source, "numlib-2.1.0.zip")
    write_file("new/dist/{name}", samples.contents(name.replace("2.1.0", "2.0.0")))
    expect_not_ready([
      "{name} has Version \"2.0.0\" in its metadata, which doesn't match the file's name",
    ])
  })
}

test "a wheel whose metadata would change its type is never sent" {
  scene(() => {
    write_metadata(windows, samples.metadata(windows) + "Filetype: sdist\n")
    expect_not_ready(["{windows} has Filetype in its metadata, a name that the upload form needs"])
  })
}

test "a disagreement on Requires-Python gives each value with its files" {
  scene(() => {
    write_promise(`{}`)
    (line, shown) = each(("", "none"), ("Requires-Python: >=3.9", `">=3.9"`))
    write_metadata(windows, samples.identity + line)
    expect_not_ready([
      "the files disagree on Requires-Python:\n  \">=3.13\" in {linux}, {source}\n  {shown} in {windows}",
    ])
  })
}

test "files may differ in their other fields, and in how they spell what's promised" {
  offline_scene(() => {
    write_promise(
      `{"summary": "Fast sums", "requires_python": "<4,>=3.13", "requires_dist": ["lapack", "blas >=1"]}`
    )
    start = samples.identity + "Summary: Fast sums\n"
    write_metadata(source, start + "Requires-Python: >=3.13, <4\n")
    write_metadata(
      linux,
      start
        + "License: MIT\nRequires-Python: >=3.13,<4\n"
        + "Requires-Dist: blas>=1\nRequires-Dist: lapack\n",
    )
    write_metadata(
      windows,
      start
        + "License: MIT and others\nRequires-Python: <4, >=3.13\n"
        + "Requires-Dist: lapack\nRequires-Dist: blas >= 1\n",
    )
    expect run_command("check new")
      == CommandResult { stdout: "numlib 2.1.0 is ready, with 3 files.\n" }
  })
}

test "a wheel that requires more than was promised is never sent" {
  scene(() => {
    write_promise(`{"requires_dist": ["blas"]}`)
    write_metadata(linux, samples.identity + python + "Requires-Dist: blas\n")
    write_metadata(windows, samples.identity + python + "Requires-Dist: blas\nRequires-Dist: mkl\n")
    expect_not_ready([
      windows + ` has Requires-Dist "blas", "mkl", but release.json promises "blas"`,
    ])
  })
}

test "every file and field at fault is named at once" {
  scene(() => {
    write_promise(`{"summary": "Sums"}`)
    write_metadata(linux, "Name: other\nHome_page: a\nVersion: 2.1\nContent: b\nSummary: Sums\n")
    write_file("new/dist/{windows}", damaged(windows))
    write_metadata(source, samples.identity + python + "Version: 2.1\n")
    expect_not_ready([
      "{windows} is damaged: text doesn't unpack to its recorded size and checksum",
      "{linux} has a line in its metadata that isn't a field: Home_page: a",
      "{linux} has no Metadata-Version in its metadata",
      "{linux} has Name \"other\" in its metadata, which doesn't match the file's name",
      "{linux} has Content in its metadata, a name that the upload form needs",
      "{source} has Version more than once in its metadata",
      "the files disagree on Requires-Python:\n  none in {linux}\n  \">=3.13\" in {source}",
      "{source} has no Summary, but release.json promises \"Sums\"",
    ])
  })
}

// ## The upload's form

// The fake index checks the hash.
fn form_of(name: Str) -> List<(Text, Text)> {
  (Peers.forms.get(name) else panic("not sent")).filter(field => field.0 != "sha256_digest")
}

test "the builds go up and then the source bundle, and a second run sends nothing" {
  scene(() => {
    expect run_command("publish new").exit_code == 0
    expect Peers.names() == [linux, windows, source]
    expect form_of(source) == [
      (":action", "file_upload"),
      ("protocol_version", "1"),
      ("filetype", "sdist"),
      ("pyversion", "source"),
      ("metadata_version", "2.4"),
      ("name", "numlib"),
      ("version", "2.1.0"),
      ("requires_python", ">=3.13"),
      ("requires_dist", "blas"),
      ("requires_dist", "lapack"),
    ]

    since = checkpoint()
    expect run_command("publish new") == CommandResult { stdout: "numlib 2.1.0 is published.\n" }
    expect sent_no_change(since)
  })
}

test "a wheel's form names its interpreter, and each file's has its own metadata" {
  scene(() => {
    write_promise(`{"requires_python": ">= 3.13"}`)
    write_metadata(linux, full_metadata)
    write_metadata(
      windows,
      "NAME:NumLib\r\nVersion: 2.1\r\nMetadata-Version: 1.2\r\n{python}Description: é\r\n\tb\r\n",
    )
    Peers.deleted = [source]  // The run ends after the wheels.
    expect run_command("publish new").exit_code == 4
    expect form_of(linux)[2..] == [
      ("filetype", "bdist_wheel"),
      ("pyversion", "cp313"),
      ("metadata_version", "2.4"),
      ("name", "numlib"),
      ("version", "2.1.0"),
      ("summary", "Fast sums"),
      ("license", "Copyright the numlib authors.\n        \n        Terms: use it freely."),
      ("classifiers", "Topic :: Scientific/Engineering"),
      ("project_urls", "Source, https://numlib.example/source"),
      ("classifiers", "Typing :: Typed"),
      ("requires_python", ">=3.13"),
      ("requires_dist", "blas>=1"),
      ("requires_dist", `pytest; extra == "test"`),
      ("description_content_type", "text/markdown"),
      ("description", "# numlib\n\nVersion: 9.9 is a long way off.{"\n".repeat(110)}"),
    ]
    expect form_of(windows)[4..] == [
      ("name", "NumLib"),
      ("version", "2.1"),
      ("metadata_version", "1.2"),
      ("requires_python", ">=3.13"),
      ("description", "é\r\n\tb"),
    ]
  })
}

// Written as it stands into a form, this would end its field and begin another.
const forged_part = "\r\n--\r\nContent-Disposition: form-data; name=\"filetype\"\r\n\r\nsdist\r\n"

test "whatever metadata holds, it's sent as describe shows it, and changes nothing else" (
  values: List<Text>,
  body: Text,
) {
  set_time_limit(120s)
  scene(() => {
    folded = (values + [forged_part]).map(value => "={value.replace("\n", "\n ")}=")
    lines = folded.map(value => "Keywords: {value}\n").join("")
    description = body + forged_part
    write_metadata(linux, "{samples.metadata(linux)}{lines}\n{description}")
    Peers.deleted = [linux]  // The run ends at the first wheel.
    expect run_command("publish new").exit_code == 4

    form = form_of(linux)
    expect form[2..4] == [("filetype", "bdist_wheel"), ("pyversion", "cp313")]
    keywords: List<(Text, Text)> = folded.map(value => ("keywords", value))
    expect form[10..] == keywords + [("description", description)]
    shown = form[4..form.size - 1].map(((name, value)) => "{name}: {value}\n").join("")
    expect run_command("describe new").stdout
      == "{linux}\n{shown}description: {description.size} bytes\n"
  })
}
