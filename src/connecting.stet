// Makes the servers' clients from the environment variables. It calls no server.
import error
import settings
import web
import ./docs { Docs }
import ./index { Index, Uploader }
import ./stops { Stop }

// For `status`, `publish` and `withdraw`. The first fault is reported, so the order matters.
pub fn with_uploader() -> (Index, Uploader, Docs) {
  as_bad_setting(() => {
    index_url = required_url("INDEX_URL")
    upload_url = required_url("UPLOAD_URL")
    auth = web.basic_from_env("__token__", "UPLOAD_TOKEN", upload_url)
    (Index(index_url), Uploader(upload_url, auth), docs_at(required_url("DOCS_URL")))
  })
}

// For `docs`, since whoever writes the documentation shouldn't hold the upload token. It always
// names the variable at fault, so it checks each address before the client does.
pub fn without_uploader() -> (Index, Docs) {
  as_bad_setting(() => {
    index_url = checked_url("INDEX_URL")
    docs_url = checked_url("DOCS_URL")
    _ = web.origin_for_secrets(docs_url) catch _ {
      fail error.other("DOCS_URL has to be an https:// address, or on this machine")
    }

    (Index(index_url), docs_at(docs_url))
  })
}

fn docs_at(url: Url) -> Docs { Docs(url, web.bearer_from_env("DOCS_TOKEN", url)) }

fn required_url(name: Literal) -> Url {
  settings.url(name) else fail error.other("{name} isn't set")
}

fn checked_url(name: Literal) -> Url {
  url = required_url(name)
  _ = web.site(url) catch e { fail error.other("{name}: {e}") }
  url
}

fn as_bad_setting<T>(read: fn() -> T fails error.Error | settings.Invalid) -> T fails Stop {
  read() catch e { fail Stop(:bad_setting, "{e}") }
}
