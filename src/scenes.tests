// Helpers for the tests that run the real main on a simulated machine, against fake servers.
import json
import server/scenarios {
  Behavior, Checkpoint, CommandResult, checkpoint, peer_address, run_command, set_peer_behavior,
  write_file,
}
import ./fake_servers
import ./main
import ./promises { Promise }
import ./samples { linux, promised, source, windows }

// ## Scenes

// Begins with every variable set, and numlib 2.1.0 in the folder `new`.
pub fn scene(story: fn()) {
  settings = server_settings()
  scenarios.run(main.main, autostart: false, settings: settings.map(setting => setting[..]), () => {
    write_folder("new", "2.1.0")
    story()
  })
}

// Also has numlib 2.1.0 in the folder `fix`, with no dist/ and other documentation.
pub fn docs_scene(story: fn()) {
  scene(() => {
    write_docs_folder("fix", "2.1.0")
    story()
  })
}

// Begins with no variable set, and the folder `new` promises no metadata.
pub fn offline_scene(story: fn()) {
  scenarios.run(main.main, autostart: false, () => {
    write_folder("new", "2.1.0")
    write_promise(`{}`)
    story()
  })
}

pub fn server_settings() -> List<Text> {
  [
    "INDEX_URL={peer_address("index")}/simple",
    "UPLOAD_URL={peer_address("upload")}/legacy/",
    "UPLOAD_TOKEN=index-secret",
    "DOCS_URL={peer_address("docs")}",
    "DOCS_TOKEN=docs-secret",
  ]
}

// ## Folders

// Writes the folder for one version of numlib.
pub fn write_folder(folder: Str, version: Str, edition: Str = "first") {
  promise = Promise { requires_python: ">=3.13", requires_dist: ["blas", "lapack"] }
  write_manifest(folder, "NumLib", version, promise: json.encode(promise))
  write_file("{folder}/docs.zip", samples.contents("docs for {version}", edition))
  for sample in [linux, windows, source] {
    name = sample.replace("2.1.0", version)
    write_file("{folder}/dist/{name}", samples.contents(name, edition))
  }
}

// The hash of the docs.zip that `write_folder` writes.
pub fn docs_hash(version: Str) -> Text { fake_servers.hash(samples.contents("docs for {version}")) }

// Writes a folder with corrected documentation, and no dist/.
pub fn write_docs_folder(folder: Str, version: Str, platforms: [Text] = promised) {
  write_manifest(folder, "NumLib", version, platforms)
  write_file("{folder}/docs.zip", samples.contents("corrected docs"))
}

pub fn corrected_hash() -> Text { fake_servers.hash(samples.contents("corrected docs")) }

// Writes release.json. `promise` is the JSON for its `metadata`.
pub fn write_manifest(
  folder: Str,
  project: Str,
  version: Str,
  platforms: [Text] = promised,
  promise: Str? = none,
) {
  fields = json.object().put("project", project).put("version", version).put("platforms", platforms)
  manifest = if promise is some(metadata) { fields.raw("metadata", metadata) } else { fields }
  write_file("{folder}/release.json", manifest.finish())
}

// ## Changes to the folder `new`

pub fn write_promise(promise: Str) { write_manifest("new", "numlib", "2.1.0", promised, promise) }

// Adds a platform, with its build.
pub fn promise_late(platform: Text) {
  write_manifest("new", "numlib", "2.1.0", promised + [platform])
  write_build(platform)
}

pub fn write_build(platform: Str) {
  name = "numlib-2.1.0-{platform}.whl"
  write_file("new/dist/{name}", samples.contents(name))
}

pub fn write_metadata(name: Str, text: Str) {
  write_file("new/dist/{name}", samples.saying(name, text))
}

// ## Commands

// Runs `docs` as someone who can't upload.
pub const fix_docs = "UPLOAD_URL= UPLOAD_TOKEN= docs fix"

pub fn withdrawal(version: Str) -> Text { "withdraw numlib {version} --reason 'wrong sums'" }

// Publishes a version, from a folder of that name.
pub fn publish(version: Str) {
  write_folder(version, version)
  expect run_command("publish {version}").exit_code == 0
}

pub fn expect_stop(command: Str, exit_code: Int, reason: Str) {
  ran = run_command(command)
  expect ran.stderr.contains(reason)
  expect ran.exit_code == exit_code
}

// Every command that reads the folder gives these reasons, and calls no server.
pub fn expect_not_ready(reasons: [Text]) {
  since = checkpoint()
  for command in ["check", "describe", "status", "publish"] {
    expect run_command("{command} new") == CommandResult {
      exit_code: 1,
      stderr: reasons.map(reason => "release: {reason}\n").join("")
        + "The folder isn't ready, so this run sent nothing.\n",
    }
  }

  expect since.outgoing_calls("").is_empty()
}

// ## Calls to the servers

pub fn sent_no_change(since: Checkpoint) -> Bool {
  since.outgoing_calls("POST").is_empty() and since.outgoing_calls("PUT").is_empty()
}

pub fn refuse_uploads(status: Int, words: Text) {
  set_peer_behavior("upload", Behavior { response: :status(status), body: words })
}
