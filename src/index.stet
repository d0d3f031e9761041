// The package index.
import codec
import error
import json { Json }
import settings
import web
import ./names
import ./stops { Stop }
import ./verdicts { Listed }

pub type Index { pages: web.Client }

pub fn from_env() -> Index {
  url = settings.url("INDEX_URL") else fail error.other("INDEX_URL isn't set")
  retry = web.Retry { statuses: [429, 500, 502, 503, 504], first_delay: 1s }
  Index { pages: web.Client { site: web.site(url), timeout: 60s, retry } }
}

// ## The listing (PEP 691)

data Page is Json { files: List<PageFile> }
data Hashes { sha256: Text? }

// `yanked` is a Bool, or else the reason why the file was withdrawn.
data PageFile { filename: Text, hashes: Hashes, yanked: json.Tree? }

// Returns the wheels and source bundles of every version. A project that's new has none.
pub fn Index.list(self, project: Str) -> List<Listed> fails Stop {
  page = @page(project) catch e {
    if e.cause is :missing { return [] }
    fail Stop(:undecided, "can't read the index: {e.operator_message()}")
  }

  page.files.filter_map(file => file.listed())
}

fn Index.page(self, project: Str) -> Page {
  headers = [("accept", "application/vnd.pypi.simple.v1+json"), ("cache-control", "no-cache")]
  call = web.Request { headers, decompress: true, max_body: 1 << 30 }
  @pages.request("/{project}/", call).parse_json<Page>()
}

fn PageFile.listed(self) -> Listed? {
  says = try names.parse(@filename)
  Listed {
    name: @filename,
    version: says.version,
    is_source: says.kind is :source,
    sha256: @hashes.valid_sha256(),
    is_withdrawn: @yanked is not (none | some(:null | :bool(false))),
  }
}

// A garbled hash counts as none, since it doesn't show that the bytes differ.
fn Hashes.valid_sha256(self) -> Text? {
  digest = try codec.from_hex(try @sha256)
  if digest.size == 32 { codec.hex(digest) } else { none }
}
