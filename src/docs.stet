// The documentation server. README.md describes its calls.
import json
import web
import ./folders { Origin }
import ./sites { Site }

pub type Docs { api: web.Client }

// `may_pass` is true if the same step could work a little later.
pub data Trouble { reason: Text, may_pass: Bool }

pub fn Docs.new(url: Url, take auth: web.Auth) -> Docs {
  Docs { api: web.Client { site: web.site(url), auth, timeout: 60s } }
}

// A project's site as it was read.
pub type Snapshot { pub readonly project: Text, pub readonly site: Site, etag: Etag }

type Etag = strong(Text) | weak_or_none | no_site_yet

// Returns the header that has a save refused if the site has changed since.
fn Snapshot.condition(self) -> (Str, Str) fails Trouble {
  match @etag {
    :strong(etag) => ("if-match", etag)
    :no_site_yet => ("if-none-match", "*")
    :weak_or_none => fail Trouble {
      reason: "versions.json has no strong ETag, so it can't be changed safely",
      may_pass: false,
    }
  }
}

pub fn Snapshot.check_etag(self) fails Trouble { _ = @condition() }

pub fn Docs.read(self, project: Str) -> Snapshot fails Trouble {
  claim if succeeds { result.project == project }

  call = web.Request { headers: [("cache-control", "no-cache")] }
  sent = @api.send("/{project}/versions.json", call)
  if sent.status() == 404 {
    return Snapshot { project, site: Site { versions: [] }, etag: :no_site_yet }
  }

  response = success(sent, "read versions.json")
  site = response.parse_json<Site>() catch e {
    fail Trouble {
      reason: "versions.json: {e.operator_message()}",
      may_pass: response.maybe_truncated,
    }
  }

  if response.header("etag") is some(etag) and not etag.starts_with("W/") {
    return Snapshot { project, site, etag: :strong(etag) }
  }

  Snapshot { project, site, etag: :weak_or_none }
}

// Replaces the site only if it's still as it was seen, even if the call arrives late.
pub fn Docs.save(self, seen: Snapshot, site: Site) fails Trouble {
  condition = seen.condition()
  body = json.encode(site)
  call = web.Request { method: "PUT", headers: [condition], body: :json(body) }
  _ = success(@api.send("/{seen.project}/versions.json", call), "save versions.json")
}

// A bundle is named by its hash, so storing it again or late replaces nothing.
pub fn Docs.store_bundle(self, origin: Origin) fails Trouble {
  (project, bundle) = (origin.target().project, origin.docs())
  call = web.Request { method: "PUT", headers: [("content-type", "application/zip")] }
  sent = {
    var contents = bundle.open()
    path: Url = "/{project}/bundles/{bundle.sha256}.zip"
    @api.upload(path, call, bundle.size, (edit at) => contents.next(edit at))
  } catch e {
    fail Trouble { reason: "{e}", may_pass: false }
  }

  _ = success(sent, "store docs.zip")
}

fn success(take sent: web.SendResult, action: Str) -> web.Response {
  match sent {
    :response(response) if response.ok() => response
    :response(response) => fail Trouble {
      reason: "can't {action}: the documentation server answered {response.status}",
      may_pass: response.status is 408 | 412 | 429 | 500..=599,
    }
    else => fail Trouble {
      reason: "can't {action}: {sent.describe()}",
      may_pass: not (sent is :not_sent(cause) and cause.is_lasting()),
    }
  }
}
