// The servers, as they behave on a good day.
import codec
import json
import sha256
import server/scenarios { FakeResponse, PeerRequest, Peers }
import ./samples

pub data Stored { name: Text, sha256: Text, is_yanked: Bool = false }

pub shared data Servers { files: List<Stored> = [] }

pub Servers is Peers {
  fn respond(edit self, request: PeerRequest) -> FakeResponse {
    match request.route {
      ["GET", "simple", "numlib"] => @listing()
      else => FakeResponse { status: 404 }
    }
  }
}

pub fn hash(bytes: [u8]) -> Text { codec.hex(sha256.sha256(bytes)) }

// Puts a file on the index, as an earlier run would have.
pub fn Servers.preload(edit self, name: Str, edition: Str = "first") {
  @files.push(Stored { name, sha256: hash(samples.contents(name, edition)) })
}

fn Servers.listing(self) -> FakeResponse {
  if @files.is_empty() { return FakeResponse { status: 404 } }
  entries = @files.map(file => {
    hashes = Map.of_pairs([("sha256", file.sha256)])
    entry = json.object().put("filename", file.name).put("hashes", hashes)
    entry.put("yanked", file.is_yanked).finish()
  })

  FakeResponse { body: json.object().raw_list("files", entries).finish() }
}
