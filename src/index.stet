// The package index.
import codec
import json { Json }
import multipart
import web
import ./core_metadata
import ./folders { Folder }
import ./names
import ./releases { File, Target }
import ./stops { Stop }
import ./verdicts { Listed }

// Anyone may read the index. Only an Uploader, which has the token, can change it.
pub type Index { pages: web.Client }
pub type Uploader { uploads: web.Client }

pub fn Index.new(url: Url) -> Index {
  Index { pages: web.Client { site: web.site(url), timeout: 60s, retry: retry() } }
}

pub fn Uploader.new(url: Url, take auth: web.Auth) -> Uploader {
  Uploader { uploads: web.Client { site: web.site(url), auth, timeout: 60s, retry: retry() } }
}

fn retry() -> web.Retry {
  web.Retry { statuses: [429, 500, 502, 503, 504], first_delay: 1s }
}

// ## The listing (PEP 691)

data Page is Json { files: List<PageFile> }
data Hashes { sha256: Text? }

// `yanked` is a Bool, or else the reason why the file was withdrawn.
data PageFile { filename: Text, hashes: Hashes, yanked: json.Tree? }

// Returns the wheels and source bundles of every version. A project that's new has none.
pub fn Index.list(self, project: Str) -> List<Listed> fails Stop {
  claim if fails Stop(stop) { stop.outcome is :undecided }

  page = @page(project) catch e {
    if e.cause is :missing { return [] }
    fail Stop(:undecided, "can't read the index: {e.operator_message()}")
  }

  page.files.filter_map(file => file.listed(project))
}

fn Index.page(self, project: Str) -> Page {
  headers = [("accept", "application/vnd.pypi.simple.v1+json"), ("cache-control", "no-cache")]
  call = web.Request { headers, decompress: true, max_body: 1 << 30 }
  @pages.request("/{project}/", call).parse_json<Page>()
}

fn PageFile.listed(self, project: Str) -> Listed? {
  says = try names.parse_listed(@filename, project)
  Listed {
    name: @filename,
    version: says.version,
    kind: says.kind,
    sha256: @hashes.valid_sha256(),
    is_marked: @yanked is some(mark) and is_truthy(mark),
  }
}

// Installers skip a file only if its `yanked` is truthy, as Python has it.
fn is_truthy(value: json.Tree) -> Bool {
  match value {
    :null => false
    :bool(is_true) => is_true
    :number(number) => number.float() != 0.0
    :text(text) => not text.is_empty()
    :list(items) => not items.is_empty()
    :object(fields) => not fields.names.is_empty()
  }
}

// A garbled hash counts as none, since it doesn't show that the bytes differ.
fn Hashes.valid_sha256(self) -> Text? {
  digest = try codec.from_hex(try @sha256)
  if digest.size == 32 { codec.hex(digest) } else { none }
}

// ## Uploading

// Each Text says what the index answered, or why it didn't.
pub type Answer =
  | accepted
  | name_taken(Text)                     // the index has such a file, which may not be ours
  | name_spent(Text)                     // it had such a file once, and will never take another
  | refused(Text)                        // trying again won't help until a person does something
  | failed(Text, retry_after: Duration)  // the file may have arrived, or may yet

// Sends the file once. Only the listing can say whether to send it again.
pub fn Uploader.upload(self, folder: Folder, file: File) -> Answer {
  sent = @send_form(folder, file) catch e { return :refused("{e}") }
  if sent is :not_sent(cause) and cause.is_lasting() { return :refused(sent.describe()) }
  :response(response) = sent else return :failed(sent.describe(), 0s)
  if response.ok() { return :accepted }

  // PyPI answers 400 to all of these, and tells them apart only in words. It may also quote the
  // file's metadata, so only a whole phrase counts.
  words = response.lossy_text().lower_ascii()
  is_spent = words.contains("this filename has already been used")
    or words.contains("this filename was previously used")
  match response.status {
    400 | 409 if is_spent => :name_spent(describe(response))
    400 if words.contains("file already exists") => :name_taken(describe(response))
    409 => :name_taken(describe(response))
    408 | 429 | 500..=599 =>
      :failed(describe(response), response.retry_after(Clock.now(), 10m) else 0s)
    else => :refused(describe(response))
  }
}

// After the form's own five fields come all of the file's, and then its description.
spec fn carries_metadata(parts: [multipart.Part], file: File) -> Bool {
  fields = file.metadata.fields
  end = 5 + fields.size
  (match file.metadata.description {
    some(text) => parts.size == end + 1 and is_field(parts[end], "description", text)
    none => parts.size == end
  }) and every at in 0..fields.size { is_field(parts[5 + at], fields[at].name, fields[at].value) }
}

spec fn is_field(part: multipart.Part, name: Str, value: Str) -> Bool {
  part is :field(its_name, its_value) and its_name == name and its_value == value
}

// No part offers other contents, another hash or another type.
spec fn is_true_to(parts: [multipart.Part], file: File) -> Bool {
  filetype = if file.says.kind is :source { "sdist" } else { "bdist_wheel" }
  every part in parts {
    part is :field(name, value)
      and name is not ("content" | "md5_digest" | "blake2_256_digest")
      and (if name == "sha256_digest" { value == file.sha256 })
      and (if name == "filetype" { value == filetype })
  }
}

fn Uploader.send_form(self, folder: Folder, file: File) -> web.SendResult {
  claim before multipart.encode_streamed(parts, _, _, _, _) { carries_metadata(parts, file) }
  claim before multipart.encode_streamed(parts, _, file_name, _, size) {
    file_name == file.name
      and size == file.size
      and if core_metadata.is_valid(file.metadata, file.says) { is_true_to(parts, file) }
  }

  var contents = folder.open(file)
  fields = form_fields(file)
  parts = fields.map(((name, value)) => multipart.Part.field(name, value))
  form = multipart.encode_streamed(parts, "content", file.name, "", file.size)
  post = web.Request { method: "POST", headers: [("content-type", form.content_type)] }
  @uploads.upload("/", post, form.size, (edit at) => {
    form.next(edit at, (edit file_at) => contents.next(edit file_at))
  })
}

fn form_fields(file: File) -> List<(Text, Text)> {
  (filetype, pyversion): (Text, Text) = match file.says.kind {
    :source => ("sdist", "source")
    :build(platforms) =>
      ("bdist_wheel", Set.of(platforms.map(platform => platform.python)).keys().join("."))
  }

  // core_metadata.is_reserved keeps a file's own fields from taking these names.
  var fields: List<(Text, Text)> = [
    (":action", "file_upload"),
    ("protocol_version", "1"),
    ("sha256_digest", file.sha256),
    ("filetype", filetype),
    ("pyversion", pyversion),
  ]
  fields.append(file.metadata.fields.map(field => (field.name, field.value)))
  if file.metadata.description is some(text) { fields.push(("description", text)) }
  fields
}

fn describe(response: web.Response) -> Text {
  words = response.lossy_text().words().list().join(" ")
  "the index answered {response.status} {words.first_bytes(500)}".trim()
}

// ## Withdrawing

pub const withdraw_by_hand = "if it has no call for that, mark the release on its web site first"

// An index may list the reason as a file's mark, and installers take an empty one for none.
pub type Reason = Text where not it.trim_chars(blanks).is_empty(), "can't be blank"

const blanks = ascii_set(" \t\r\n")

// Only the listing can say whether this worked.
pub fn Uploader.withdraw(self, target: Target, reason: Reason) fails Stop {
  form = web.form([
    (":action", "yank"),
    ("name", target.project),
    ("version", target.spelling),
    ("reason", reason),
  ])
  call = web.Request { method: "POST", body: :form(form), effect: :repeatable }
  sent = @uploads.send("/", call)
  answer: Text? = if sent is :response(response) { describe(response) } else { none }
  _ = sent.require_success(call) catch e {
    fail Stop {
      outcome: :half_withdrawn,
      reasons: [
        "the index didn't confirm the withdrawal: {answer else e.operator_message()}",
        withdraw_by_hand,
      ],
    }
  }
}
