// The servers, as they behave on a good day. They fail the test if a call breaks a rule.
import codec
import json
import multipart
import sha256
import server/scenarios { FakeResponse, PeerRequest, Peers }
import ./samples

pub data Stored {
  name: Text,
  sha256: Text,
  is_yanked: Bool = false,
  listed_from: Moment = Moment.epoch(),
}

pub shared data Servers {
  files: List<Stored> = [],
  deleted: List<Text> = [],
  listing_delay: Duration = 0s,
  last_form: List<(Text, Text)> = [],
}

pub Servers is Peers {
  fn respond(edit self, request: PeerRequest) -> FakeResponse {
    match request.route {
      ["GET", "simple", "numlib"] => @listing(request.at)
      ["POST", "legacy"] => @upload(request)
      else => FakeResponse { status: 404 }
    }
  }
}

pub fn hash(bytes: [u8]) -> Text { codec.hex(sha256.sha256(bytes)) }

// Puts a file on the index, as an earlier run would have.
pub fn Servers.preload(edit self, name: Str, edition: Str = "first") {
  @files.push(Stored { name, sha256: hash(samples.contents(name, edition)) })
}

pub fn Servers.names(self) -> List<Text> { @files.map(file => file.name) }

fn Servers.listing(self, now: Moment) -> FakeResponse {
  listed = @files.filter(file => file.listed_from <= now)
  if listed.is_empty() { return FakeResponse { status: 404 } }
  entries = listed.map(file => {
    hashes = Map.of_pairs([("sha256", file.sha256)])
    entry = json.object().put("filename", file.name).put("hashes", hashes)
    entry.put("yanked", file.is_yanked).finish()
  })

  FakeResponse { body: json.object().raw_list("files", entries).finish() }
}

fn Servers.upload(edit self, request: PeerRequest) -> FakeResponse {
  expect request.header("authorization") == "Basic {codec.base64("__token__:index-secret")}"
  form = multipart.read_with_files(request.header("content-type"), body_of(request)) catch _ {
    panic("the form is malformed")
  }

  (name, sha256) = (form.files[0].header.client_file_name, hash(form.files[0].content))
  @last_form = form.fields.all
  expect @last_form.has(("sha256_digest", sha256))

  if @deleted.has(name) { return refusal("This filename has already been used") }
  if @names().has(name) { return refusal("File already exists") }

  // The source bundle comes after every build is listed, and is of the same edition as they are.
  if name.strip_suffix(".tar.gz") is some(stem) {
    edition = if sha256 == hash(samples.contents(name)) { "first" } else { "rebuilt" }
    for platform in samples.promised {
      build = "{stem}-{platform}.whl"
      expect @files.first_where(file => file.name == build) is some(stored)
        and stored.listed_from <= request.at
        and stored.sha256 == hash(samples.contents(build, edition))
    }
  }

  @files.push(Stored { name, sha256, listed_from: request.at + @listing_delay })
  FakeResponse { body: "OK" }
}

fn body_of(request: PeerRequest) -> List<u8> { request.binary_body else copy request.body.bytes }

fn refusal(body: Str) -> FakeResponse { FakeResponse { status: 400, body } }
