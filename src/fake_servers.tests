// A fake index and documentation server. They behave well until a test sets one of their faults,
// and they fail the test if a call breaks a rule.
import codec
import json
import multipart
import sha256
import web
import server/scenarios { FakeResponse, PeerRequest, Peers }
import ./samples

pub data Stored {
  name: Text,
  sha256: Text,
  is_yanked: Bool = false,
  listed_from: Moment = Moment.epoch(),
  mark_listed_from: Moment = Moment.epoch(),
}

pub type Etags = strong | weak | absent

pub shared data Servers {
  // What the index holds.
  files: List<Stored> = [],
  deleted: List<Text> = [],                      // the names that are used up
  forms: Map<Text, List<(Text, Text)>> = Map(),  // the fields that were last sent with each file

  // The index's faults and quirks.
  unyankable: List<Text> = [],  // a withdrawal skips these files, and doesn't say so
  yanked_as: Text = "true",     // the JSON that's listed as `yanked` for a withdrawn file
  live_as: Text = "false",      // and for any other
  listing_delay: Duration = 0s,
  blanks: List<Bool> = [],  // for each of the next listings, whether it's a 404 from a bad cache

  // What the documentation server holds.
  bundles: Set<Text> = Set(),
  site: Text? = none,  // versions.json
  revision: Int = 0,

  // The documentation server's faults.
  etags: Etags = :strong,
  failed_reads: Int = 0,  // how many of the next readings of the site are answered with 503
  refused_puts: Text? = none,  // "bundles" or "versions.json"
  lost_saves: Int = 0,  // how many of the next saves are answered with 200, and not stored
  loses_only_link: Bool = false,  // those saves are stored, but for the stable link
}

pub Servers is Peers {
  fn respond(edit self, request: PeerRequest) -> FakeResponse {
    if request.peer == "docs" {
      expect request.header("authorization") == "Bearer docs-secret"
    }

    if request.peer == "index" { expect request.header("authorization") is none }
    match request.route {
      ["GET", "simple", "numlib"] => @listing(request.at)
      ["POST", "legacy"] => @post(request)
      ["GET", "numlib", "versions.json"] => @read_site()
      ["PUT", "numlib", part, ..] if @refused_puts == part => FakeResponse { status: 403 }
      ["PUT", "numlib", "versions.json"] => @save_site(request)
      ["PUT", "numlib", "bundles", name] => @store_bundle(name, request)
      else => FakeResponse { status: 404 }
    }
  }
}

pub fn hash(bytes: [u8]) -> Text { codec.hex(sha256.sha256(bytes)) }

// ## The index

// Puts a file on the index, as an earlier run would have.
pub fn Servers.preload(edit self, name: Str, edition: Str = "first") {
  @files.push(Stored { name, sha256: hash(samples.contents(name, edition)) })
}

// Puts every file of numlib 2.1.0 on the index.
pub fn Servers.preload_release(edit self, edition: Str = "first") {
  for name in [samples.linux, samples.windows, samples.source] { @preload(name, edition) }
}

pub fn Servers.yanked(self) -> List<Text> {
  @files.filter(file => file.is_yanked).map(file => file.name)
}

pub fn Servers.names(self) -> List<Text> { @files.map(file => file.name) }

fn Servers.listing(edit self, now: Moment) -> FakeResponse {
  if not @blanks.is_empty() and @blanks.remove(0) { return FakeResponse { status: 404 } }

  listed = @files.filter(file => file.listed_from <= now)
  if listed.is_empty() { return FakeResponse { status: 404 } }
  entries = listed.map(file => {
    hashes = Map.of_pairs([("sha256", file.sha256)])
    entry = json.object().put("filename", file.name).put("hashes", hashes)
    is_marked = file.is_yanked and file.mark_listed_from <= now
    entry.raw("yanked", if is_marked { @yanked_as } else { @live_as }).finish()
  })

  FakeResponse { body: json.object().raw_list("files", entries).finish() }
}

fn Servers.post(edit self, request: PeerRequest) -> FakeResponse {
  expect request.header("authorization") == "Basic {codec.base64("__token__:index-secret")}"
  if multipart.is_form(request.header("content-type") else "") { return @upload(request) }

  fields = request.body.split('&').map(field => web.form_decode(field))
  [":action=yank", "name=numlib", version, "reason=wrong sums"] =
    fields else panic("not a withdrawal")
  @yank(version.trim_prefix("version="), @listed_from(request))
  FakeResponse { body: "OK" }
}

pub fn Servers.yank(edit self, version: Str, listed_from: Moment = Moment.epoch()) {
  for edit file in @files {
    if file.is_yanked or @unyankable.has(file.name) { continue }
    if ["-", ".tar"].any(next => file.name.starts_with("numlib-{version}{next}")) {
      file.is_yanked = true
      file.mark_listed_from = listed_from
    }
  }
}

fn Servers.upload(edit self, request: PeerRequest) -> FakeResponse {
  form = multipart.read_with_files(request.header("content-type"), body_of(request)) catch _ {
    panic("the form is malformed")
  }

  (name, sha256) = (form.files[0].header.client_file_name, hash(form.files[0].content))
  @forms[name] = form.fields.all
  expect form.files.size == 1 and form.files[0].header.field_name == "content"
  expect form.fields.get_all("sha256_digest") == [sha256[..]]

  if @deleted.has(name) { return refusal("This filename has already been used") }
  if @names().has(name) { return refusal("File already exists") }

  // The source bundle comes after every build is listed, and is of the same edition as they are.
  if name.strip_suffix(".tar.gz") is some(stem) {
    edition = if sha256 == hash(samples.contents(name)) { "first" } else { "rebuilt" }
    for platform in samples.promised {
      build = "{stem}-{platform}.whl"
      expect @files.first_where(file => file.name == build) is some(stored)
        and stored.listed_from <= request.at
        and stored.sha256 == hash(samples.contents(build, edition))
    }
  }

  @files.push(Stored { name, sha256, listed_from: @listed_from(request) })
  FakeResponse { body: "OK" }
}

// `at` is by the program's clock, which a simulation may set back. That mustn't hide a change.
fn Servers.listed_from(self, request: PeerRequest) -> Moment {
  if @listing_delay == 0s { Moment.epoch() } else { request.at + @listing_delay }
}

fn body_of(request: PeerRequest) -> List<u8> { request.binary_body else copy request.body.bytes }

fn refusal(body: Str) -> FakeResponse { FakeResponse { status: 400, body } }

// ## The documentation server

data Site is json.Json { stable: Text?, versions: List<Entry> }
data Entry { version: Text, bundle: Text?, withdrawn: Bool }

fn parse_site(text: Str) -> Site {
  json.decode_strict<Site>(text) catch _ { panic("versions.json is malformed") }
}

// Replaces the site with one that has just this version, with no documentation.
pub fn Servers.preload_site(edit self, version: Str, is_marked: Bool) {
  entry = json.object().put("version", version).put("withdrawn", is_marked).finish()
  @site = json.object().raw_list("versions", [entry]).finish()
}

// Marks every version that the command has saved on the site, and changes nothing else.
pub fn Servers.mark_saved_versions(edit self) {
  @site = (@site else panic("nothing is saved")).replace(`"withdrawn":false`, `"withdrawn":true`)
}

pub fn Servers.stable(self) -> Text? { parse_site(try @site).stable }

// Returns the hash of a version's documentation.
pub fn Servers.documentation(self, version: Str) -> Text? {
  try @entries().first_where(entry => entry.version == version)?.bundle
}

// Returns the versions that the site has as withdrawn.
pub fn Servers.marked(self) -> List<Text> {
  @entries().filter(entry => entry.withdrawn).map(entry => entry.version)
}

fn Servers.entries(self) -> List<Entry> { parse_site(@site else return []).versions }

fn Servers.etag(self) -> Text { "{if @etags is :weak { "W/" } else { "" }}\"{@revision}\"" }

fn Servers.read_site(edit self) -> FakeResponse {
  if @failed_reads > 0 {
    @failed_reads -= 1
    return FakeResponse { status: 503 }
  }

  body = @site else return FakeResponse { status: 404 }
  if @etags is :absent { return FakeResponse { body } }
  FakeResponse { body, headers: [("etag", @etag())] }
}

fn Servers.store_bundle(edit self, name: Str, request: PeerRequest) -> FakeResponse {
  expect name == "{hash(body_of(request))}.zip"
  @bundles.add(name)
  FakeResponse { status: 201 }
}

fn Servers.save_site(edit self, request: PeerRequest) -> FakeResponse {
  is_current = if request.header("if-match") is some(etag) {
    etag == @etag()
  } else {
    expect request.header("if-none-match") == "*"
    @site is none
  }

  if not is_current { return FakeResponse { status: 412 } }

  site = parse_site(request.body)
  for entry in site.versions {
    if entry.bundle is some(bundle) {
      expect @bundles.has("{bundle}.zip") and @names().has("numlib-{entry.version}.tar.gz")
    }
  }

  for earlier in @entries() {
    expect site.versions.first_where(entry => entry.version == earlier.version) is some(kept)
      and (kept.withdrawn or not earlier.withdrawn)
      and (kept.bundle is not none or earlier.bundle is none)
  }

  if site.stable != @stable() {
    expect site.stable is some(version) and @may_become_stable(version)
  }

  if @lost_saves > 0 {
    @lost_saves -= 1
    if @loses_only_link { @site = json.encode(Site { ..site, stable: @stable() }) }
    return FakeResponse { status: 200 }
  }

  @site = request.body
  @revision += 1
  FakeResponse { status: 204 }
}

// The tests' versions all look like 2.1.0 or 2.1.0rc1, so three characters are a series.
fn Servers.may_become_stable(self, version: Str) -> Bool {
  not version.contains("rc")
    and not @marked().has(version)
    and @files.any(file => file.name == "numlib-{version}.tar.gz" and not file.is_yanked)
    and version[..3] >= (@stable() else "0.0")[..3]
}
