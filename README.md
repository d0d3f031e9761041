# release

`release` is for the volunteers who publish a Python library as dozens of wheels, one for each
platform. A package index takes each file name once, forever, and a bad release can only be marked
as withdrawn. So this command checks the files first, uploads the wheels and then the source bundle,
and updates the library's documentation site. After a failure, it tells you whether the release can
be finished or must be withdrawn. It keeps no state of its own, so anyone with the same files can
run it again.

## Try it

You need `stet` and Python 3. From the top of this checkout, build the command:

```sh
stet build -o tmp/release
```

Then make a small sample release, check it, and see the metadata that would go with its first wheel.
These steps call no server.

```console
$ python3 example/make_folder.py tmp/numlib-2.1.0
$ tmp/release check tmp/numlib-2.1.0
numlib 2.1.0 is ready, with 3 files.
$ tmp/release describe tmp/numlib-2.1.0
numlib-2.1.0-cp313-cp313-manylinux_2_28_x86_64.whl
metadata_version: 2.4
name: numlib
version: 2.1.0
requires_python: >=3.13
```

**The next step needs real servers,** so put in your own addresses and tokens. An upload can't be
undone, so send the sample only to an index that's meant for tests.

```sh
export INDEX_URL=https://index.example/simple/
export UPLOAD_URL=https://index.example/legacy/ UPLOAD_TOKEN=your-index-token
export DOCS_URL=https://docs.example DOCS_TOKEN=your-docs-token
tmp/release publish tmp/numlib-2.1.0
```

If it stops, it says why, and its exit code (see below) says what to do next. To build the command
for others, run `stet release -o out/release`, and ship the whole of out/.

## A release's folder

    numlib-2.1.0/
      release.json
      docs.zip
      dist/          the wheels, and one source bundle

Every archive has to unpack, and each wheel has to say inside that it's for the project, version and
platforms in its name. Each file goes to the index with its own metadata, which is a wheel's
METADATA or a source bundle's PKG-INFO. That has to be of this project and version, and all the
files have to agree on Requires-Python. NOTES.md has the exact rules.

release.json names each promised platform as a wheel's name does. `metadata` is optional, and is a
promise that isn't sent: every file has to have that `summary` and `requires_python`, and every
wheel those `requires_dist`, if any are listed.

```json
{
  "project": "numlib",
  "version": "2.1.0",
  "platforms": ["cp313-cp313-manylinux_2_28_x86_64", "cp313-cp313-win_amd64"],
  "metadata": {"summary": "Fast sums", "requires_python": ">=3.13", "requires_dist": ["blas"]}
}
```

## Commands

| Command | What it does | Needs servers |
|-|-|-|
| `check FOLDER` | Checks the folder | No |
| `describe FOLDER [--file NAME]` | Checks it, and shows the metadata of the first build, or of that file | No |
| `status FOLDER` | Says whether the release can be finished, and changes nothing | Yes |
| `publish FOLDER` | Uploads what's missing, and then updates the documentation | Yes |
| `docs FOLDER` | Updates only the documentation, and needs no dist/ | Yes |
| `withdraw PROJECT VERSION --reason TEXT` | Marks the release as withdrawn on both servers | Yes |

Only `docs` replaces documentation. `publish` adds it where there's none, and still updates the
stable link. If the only difference is that the site has other documentation for that version,
`status` and `publish` say so, and exit with 0.

`docs` adds or corrects the documentation of a release that's on the index, whoever uploaded it. It
checks release.json and docs.zip, and never looks at dist/. The index has to list a source bundle of
that version, and a build for every promised platform. It updates the stable link as `publish` does.

A withdrawal marks the site first, so uploads wait until that has been read. If files are left to
upload and it can't be read or understood, `status` and `publish` say why and exit with 6.

`withdraw` refuses a reason that's empty, or only spaces, tabs and line ends, before it reads any
variable.

All but `check` and `describe` need these variables, but `docs` ignores the two for uploads.

| Variable | What it is |
|-|-|
| `INDEX_URL` | The index's listings, which on PyPI are at /simple/ |
| `UPLOAD_URL`, `UPLOAD_TOKEN` | Where it takes uploads, which on PyPI is /legacy/ |
| `DOCS_URL`, `DOCS_TOKEN` | The documentation server |

| Exit code | Meaning |
|-|-|
| 0 | Done |
| 1 | The folder isn't ready, or the index lacks the release to withdraw or document. Nothing was sent |
| 2 | An argument or a variable is wrong. Nothing was sent |
| 3 | **It can be finished.** Mend the cause, and publish again |
| 4 | **It must be withdrawn,** unless someone has the files that the index has |
| 5 | It's already withdrawn, on both servers |
| 6 | The servers didn't say enough to decide. Try again later |
| 7 | A withdrawal has begun, and may be unfinished. Run `withdraw` |
| 8 | The index already has this release from other files. Don't withdraw it for this |

Files on the index that aren't yours give 8 if it lists a source bundle and at least one build of
that version, and otherwise 4. With 8, each promised platform that it lacks is named. Add those from
a folder that also has the index's own files, or in a new version. The index can't show what was
first promised, so a release that another tool left half done can get 8 too.

A file name that was once deleted from the index is used up. That gives 4, even for a release that's
already out. A wheel with a build number has a new name, and can still be added.

From `docs`, 3 means only that the documentation isn't known to be up. After that or 6, run `docs`
again. It never exits with 4 or 8.

## What the servers have to do

The index gives listings as JSON (PEP 691) with SHA-256 hashes, and takes PyPI's upload form. To
withdraw, the command posts a form of `:action=yank`, `name`, `version` and `reason` to `UPLOAD_URL`.
PyPI has no such call, so there run `withdraw`, yank the release on the web site, and run it again.

A refused upload is judged by its status and these phrases, ignoring case. The file's name is used
up only if a 400 or a 409 contains "This filename has already been used" or "This filename was
previously used". Otherwise it's taken only on a 409, or a 400 that contains "File already exists".
So an index that words these differently is misread, and so is a refusal that quotes a whole phrase
from your metadata. Whenever a refusal stops the run, the index's words are shown. Read them before
you withdraw.

The documentation server takes a bearer token, and these calls:
- `PUT /PROJECT/bundles/HASH.zip` stores docs.zip under its SHA-256 hash.
- `GET` and `PUT /PROJECT/versions.json` read and replace what the site shows. It has to give a
  strong ETag, and honor `If-Match` and `If-None-Match: *`. The file looks like
  `{"stable": "2.1.0", "versions": [{"version": "2.1.0", "bundle": "HASH", "withdrawn": false}]}`.

## What's proved

These promises are proved for every run. They're about the servers as the command last read them,
and they say what it may do, not that it ever finishes.

- **Nothing is uploaded from a folder that isn't ready.** Every promised platform must have exactly
  one build, and there must be one source bundle. Their names and metadata must be of this release,
  and every archive must have passed its check. Those checks, and reading the names and the
  metadata, are only tested.
- **A file on the index counts as done only if it has your file's hash.** Nothing is uploaded while
  the index lists a wheel or a source bundle of that version that isn't yours. Your source bundle
  goes up only once every build is listed.
- **Nothing is uploaded to a release that's seen to be withdrawn.** Both servers must have been read
  first, and neither may show it as withdrawn.
- **An outage never tells you to withdraw.** Exit code 4 needs an answer that was read as "this name
  is used up", or else a file on the index that isn't yours. Such a file isn't enough if the index
  already has a source bundle and a build.
- **The stable link never moves to a preview, a withdrawn release or an older series.** Reading a
  version's number is only tested.
- **No change to the site removes documentation or clears a withdrawn mark.** Only `docs` replaces
  documentation, and only its own version's.
- **A release is called published, documented or withdrawn only once both servers show it so.** After
  a change to the site, that takes a new reading of it.
- **Each command keeps to its job.** `check` and `describe` call no server, `status` changes nothing,
  `docs` changes nothing on the index, and only `withdraw` marks a release.

`stet prove --list-claims` lists the exact claims, along with smaller ones about versions, metadata
and the upload form.

## What's only tested

The proofs don't cover reading the arguments, the files or the servers' answers, nor hashing,
encoding the requests, the messages or the numbers of the exit codes. Tests cover those, and compare
the zip and tar readers with Python's. It's also only tested that a release does get finished or
withdrawn, and that the stable link does move. Those tests include kills, lost and late calls, a
listing that lags, and several volunteers at once.

Every test uses fake servers, so the command has never been tried on a real index. The largest test
has 60 wheels, one of them of 100 MB, and 300 earlier releases.

Three things are checked on every run instead. A file is refused if it changes while it's being
checked. Its hash is checked again as it's sent, so one that has changed never arrives whole. And
the documentation server is asked to refuse a save if the site has changed since it was read.

## Limits

What the command reads may be out of date.
- The index's listing may be minutes behind, and other files in it give exit code 4 at once. So you
  can be told to withdraw a release that someone else is finishing, or has just finished.
- For the same reason, the stable link can move to a release that was just yanked by hand.
- If the site is marked after it was first read, the uploads go ahead.
- The listing doesn't show deleted names, so "can be finished" may miss one that's used up.

It believes the addresses that you give it.
- "Is published" rests on `INDEX_URL` alone. If that still names the test index from a rehearsal,
  `publish` uploads nothing, puts up the documentation, moves the stable link and succeeds.
- A 404 counts as a project with no files or no documentation, even if the address is wrong. So does
  a 410 from the index, or an empty listing that's quarantined or of a newer `api-version`. `status`
  then says that the release can be finished, and `withdraw` that there's nothing to withdraw.
- `HTTPS_PROXY` is ignored, so the command can't reach the servers from behind a proxy.

An outage can hold up a withdrawal.
- If the site takes calls and never answers, `withdraw` marks the index only after some six minutes.
- If the listing is down, `withdraw` marks nothing. It still exits with 7, and says that a withdrawal
  has begun.

A folder that passes `check` may still be a bad release.
- Nothing checks that a build works, or that the index will take the values in its metadata.
- A wheel that pip can't install may pass, such as one with no RECORD, no Wheel-Version or an entry
  `../x.py`. So may metadata with a lone CR, which pip reads as the start of another field.
- A tar needs no end mark. So one that was cut between two entries before it was compressed, or that
  has a zeroed header, passes without its later files.
- Any zip that unpacks will do as docs.zip, even an empty one. The site has to guard against entries
  such as `../2.0.0/index.html` and `/etc/x`.

The site isn't always put right.
- The stable link stays on a withdrawn release while it has nowhere to go.
- docs.zip is never read back. If the site has lost it and versions.json still has its hash, `docs`
  sends nothing and says that the release is documented.

Every file's metadata is held in memory, which takes its own size and about 100 bytes for each field.
