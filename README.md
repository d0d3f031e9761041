# release

`release` is for the volunteers who publish a Python library as dozens of wheels, one for each
platform. A package index takes each file name once, forever, and a bad release can only be marked
as withdrawn. So this command checks the files first, uploads the wheels and then the source bundle,
and updates the library's documentation site. After a failure, it tells you whether the release can
be finished or must be withdrawn. It keeps no state of its own, so anyone with the same files can
run it again.

## Try it

You need `stet` and Python 3. From the top of this checkout, build the command:

```sh
stet build -o tmp/release
```

Then make a small sample release, check it, and see the metadata that would go with its first wheel.
These steps call no server.

```console
$ python3 example/make_folder.py tmp/numlib-2.1.0
$ tmp/release check tmp/numlib-2.1.0
numlib 2.1.0 is ready, with 3 files.
$ tmp/release describe tmp/numlib-2.1.0
numlib-2.1.0-cp313-cp313-manylinux_2_28_x86_64.whl
metadata_version: 2.4
name: numlib
version: 2.1.0
requires_python: >=3.13
```

**The next step needs real servers,** so put in your own addresses and tokens. An upload can't be
undone, so send the sample only to an index that's meant for tests.

```sh
export INDEX_URL=https://index.example/simple/
export UPLOAD_URL=https://index.example/legacy/ UPLOAD_TOKEN=your-index-token
export DOCS_URL=https://docs.example DOCS_TOKEN=your-docs-token
tmp/release publish tmp/numlib-2.1.0
```

If it stops, its last line says what to do next. To build the command for others, run
`stet release -o out/release`, and ship the whole of out/.

## A release's folder

    numlib-2.1.0/
      release.json
      docs.zip
      dist/          the wheels, and one source bundle

Every archive has to unpack, and each wheel has to say inside that it's for the project, version and
platforms in its name. Each file goes to the index with its own metadata, which is a wheel's
METADATA or a source bundle's PKG-INFO. That has to be of this project and version, and all the
files have to agree on Requires-Python. NOTES.md has the exact rules.

release.json names each promised platform as a wheel's name does. `metadata` is optional, and is a
promise that isn't sent: every file has to have that `summary` and `requires_python`, and every
wheel those `requires_dist`, if any are listed.

```json
{
  "project": "numlib",
  "version": "2.1.0",
  "platforms": ["cp313-cp313-manylinux_2_28_x86_64", "cp313-cp313-win_amd64"],
  "metadata": {"summary": "Fast sums", "requires_python": ">=3.13", "requires_dist": ["blas"]}
}
```

## Commands

| Command | What it does | Needs servers |
|-|-|-|
| `check FOLDER` | Checks the folder | No |
| `describe FOLDER [--file NAME]` | Checks it, and shows the metadata of the first build, or of that file | No |
| `status FOLDER` | Says whether the release can be finished, and changes nothing | Yes |
| `publish FOLDER` | Uploads what's missing, and then updates the documentation | Yes |
| `docs FOLDER` | Updates only the documentation, and needs no dist/ | Yes |
| `withdraw PROJECT VERSION --reason TEXT` | Marks the release as withdrawn on both servers | Yes |

Only `docs` replaces documentation. `publish` adds it where there's none, and still updates the
stable link. If the only difference is that the site has other documentation for that version,
`status` and `publish` say so, and exit with 0.

`docs` adds or corrects the documentation of a release that's on the index, whoever uploaded it. It
checks release.json and docs.zip, and never looks at dist/. The index has to list a source bundle of
that version, and a build for every promised platform. It updates the stable link as `publish` does.

A withdrawal marks the site first, so uploads wait until that has been read. If files are left to
upload and it can't be read or understood, `status` and `publish` say why and exit with 6.

`withdraw` refuses a reason that's empty, or only spaces, tabs and line ends, before it reads any
variable.

All but `check` and `describe` need these variables, but `docs` ignores the two for uploads.

| Variable | What it is |
|-|-|
| `INDEX_URL` | The index's listings, which on PyPI are at /simple/ |
| `UPLOAD_URL`, `UPLOAD_TOKEN` | Where it takes uploads, which on PyPI is /legacy/ |
| `DOCS_URL`, `DOCS_TOKEN` | The documentation server |

| Exit code | Meaning |
|-|-|
| 0 | Done |
| 1 | The folder isn't ready, or the index lacks the release to withdraw or document. Nothing was sent |
| 2 | An argument or a variable is wrong. Nothing was sent |
| 3 | **It can be finished.** Mend the cause, and publish again |
| 4 | **It must be withdrawn,** unless someone has the files that the index has |
| 5 | It's already withdrawn, on both servers |
| 6 | The servers didn't say enough to decide. Try again later |
| 7 | A withdrawal has begun, and may be unfinished. Run `withdraw` |
| 8 | The index already has this release from other files. Don't withdraw it for this |

Files on the index that aren't yours give 8 if it lists a source bundle and at least one build of
that version, and otherwise 4. With 8, each promised platform that it lacks is named. Add those from
a folder that also has the index's own files, or in a new version. The index can't show what was
first promised, so a release that another tool left half done can get 8 too.

A file name that was once deleted from the index is used up. That gives 4, even for a release that's
already out. A wheel with a build number has a new name, and can still be added.

From `docs`, 3 means only that the documentation isn't known to be up. After that or 6, run `docs`
again. It never exits with 4 or 8.

## What the servers have to do

The index gives listings as JSON (PEP 691) with SHA-256 hashes, and takes PyPI's upload form. To
withdraw, the command posts a form of `:action=yank`, `name`, `version` and `reason` to `UPLOAD_URL`.
PyPI has no such call, so there run `withdraw`, yank the release on the web site, and run it again.

A refused upload is judged by its status and these phrases, ignoring case. The file's name is used
up only if a 400 or a 409 contains "This filename has already been used" or "This filename was
previously used". Otherwise it's taken only on a 409, or a 400 that contains "File already exists".
So an index that words these differently is misread, and so is a refusal that quotes a whole phrase
from your metadata. Whenever a refusal stops the run, the index's words are shown. Read them before
you withdraw.

The documentation server takes a bearer token, and these calls:
- `PUT /PROJECT/bundles/HASH.zip` stores docs.zip under its SHA-256 hash.
- `GET` and `PUT /PROJECT/versions.json` read and replace what the site shows. It has to give a
  strong ETag, and honor `If-Match` and `If-None-Match: *`. The file looks like
  `{"stable": "2.1.0", "versions": [{"version": "2.1.0", "bundle": "HASH", "withdrawn": false}]}`.

## What's proved

"The index" here means the last listing that the command read, and "the site" the versions.json that
it last read. A release is "whole" if the index lists a source bundle and a build for every promised
platform, whoever uploaded them. A "mark" says that a release is withdrawn.

Uploads
- Nothing is uploaded unless every promised platform has exactly one build, there's one source
  bundle, all are of this project and version, and there's no other file. A file's project, version
  and platforms are those that were read from its name.
- Nothing is uploaded, and docs.zip isn't stored, unless every archive in the folder was put through
  its check and passed. For `docs`, that's docs.zip alone. The checks themselves are only tested.
- Nothing is uploaded unless every file's metadata has one Metadata-Version, one Name and one
  Version, which are this release's, and at most one Requires-Python, on which all the files agree.
  Which spellings count as equal is only tested.
- A file's metadata is what was read when that file was unpacked. The form that's built for it has
  five fields of its own, and then exactly the file's fields, in order, and its description. Finding
  and reading the metadata, and encoding the form, are only tested.
- Whatever the metadata says, that form has the file's own name and size, and no field that gives
  another hash, another file type or other contents.
- No file is uploaded if the index has any of that version withdrawn, or not the same as yours by
  name and hash. The source bundle goes only once the index has every build with your hash.
- Nothing is uploaded until the site has been read and understood. Once such a reading has shown the
  release as withdrawn, nothing more is uploaded, and you're never told that it can be finished, must
  be withdrawn, or is there from other files. That a mark is read whatever the ETag is only tested.
- `check` and `describe` call no server, and `status` sends no change. Only `withdraw` marks a
  release, and it uploads nothing. `docs` sends no change to the index.

The documentation
- No save clears a withdrawn mark, removes an entry or its documentation, or changes a field that
  this command doesn't know.
- `withdraw` marks only its own version, and adds or replaces no documentation. `publish` sets only
  its own version's, once the index has every file with your hash and the server has taken docs.zip.
- No command but `docs` replaces documentation that the site has.
- `docs` sets only its own version's, once the server has taken docs.zip and the index has the
  release whole, with no file withdrawn.
- The stable link moves only to a good release that has documentation. A good one has a source
  bundle on the index, and is neither a preview nor withdrawn on either server. The index is read
  after the site for this.
- The link never moves to an older series. It enters only the newest series that has a good release.
  While no good release there has documentation, it may move within its own.
- Each new versions.json is worked out with the link off a withdrawn release, if that series has a
  good one with documentation. That the link then moves on the site is only tested.

What you're told
- `publish` and `status` succeed only if the index has every file with your hash, and the site has
  documentation for that version and no withdrawn mark. That they say when it isn't yours is only
  tested.
- `docs` succeeds only if the index has the release whole with no file withdrawn, and the site has
  your docs.zip's hash for that version and no withdrawn mark.
- `docs` never gives "must be withdrawn" or "there from other files". It says that the release isn't
  all on the index only if it isn't, and that a withdrawal has begun only if a server has a mark.
- `withdraw` succeeds, and the others say "already withdrawn", only if the index lists the release
  with every file withdrawn, and the site has it marked.
- A command that succeeds has read the site again since its last accepted save.
- "Can be finished", from `publish` or `status`, needs an index that has nothing of that version but
  your files, with your hashes and none withdrawn. If an upload was told that its name is taken, the
  index also has to have listed that file with your hash. While any file is left to upload, the site
  has to have been read.
- "Must be withdrawn" needs a file on the index that isn't yours, or an answer to an upload that was
  read as "this name is used up". Which answers are read that way is only tested.
- If the index has a file of that version marked, `publish` and `status` exit with 5 or 7, and they
  do so only if one of the servers has a mark.
- With no mark, a file that isn't yours always makes `publish` and `status` exit with 8 if the
  index has a source bundle and a build of that version, and say "must be withdrawn" if it hasn't.
  Nothing else gives 8, and the release is called whole only if it is. Which platforms are named is
  only tested.
- A run that says its folder or a setting is wrong, or that the index lacks the release to withdraw
  or document, has sent no change.
- The exit code always goes with the result, and a command that fails never exits with 0.

Names and versions
- Releases that aren't previews are ordered as PEP 440 says, by the numbers that were read.
- No file's name or version, and no text of a metadata file, makes its reader panic or hang.

## Where the proofs stop

- A listing may be minutes behind, and either server may have changed since it was read. So you can
  be told to withdraw a release that someone else is finishing or has just finished, and the stable
  link can move to one that was just yanked by hand.
- A 404 counts as a project with no files or no documentation, even if the address is wrong.
- If the site is marked after it was first read, uploads go ahead.
- The stable link stays on a withdrawn release while it has nowhere to go.
- A file on the index is judged by its name and hash, so a release that's whole there may not work.
- Only a file's Name and Version, and a wheel's .dist-info folder and `Tag:` lines, are compared with
  its name. Whether the index will take the values of its other fields isn't checked.
- The proofs say what may happen, and not that it does. A command that always gave up would meet
  most.
- docs.zip counts as stored once the server has accepted it. It isn't read back.
- "Can be finished" doesn't look at a deleted name that this run hasn't tried. Once every file is
  uploaded, it doesn't wait for a site that can't be read.

## What's only tested

- That names and versions are read correctly, on generated names and spellings.
- That a file that's cut short is refused, at every length of a small one.
- That a zip passes only if every entry unpacks, on generated zips, and against Python's zipfile with
  each byte of a small one damaged.
- That a wheel passes only if its .dist-info folder and `Tag:` lines match its name.
- That the right METADATA or PKG-INFO is found, and its fields are read and named correctly, on
  generated tars and fields, and against Python's tarfile on damaged tars.
- That `describe` shows what's sent, and that the files are held to release.json's promise.
- Reading the command line, folders and the servers' answers, hashing, writing the requests, the
  messages and the numbers of the exit codes.
- That a release does get finished or withdrawn, and that the link does move to the newest release,
  which is compared with a model.
- That `docs` ignores dist/ and the upload's variables, names the first variable at fault, sends
  nothing to a site that already matches, and retries and exits as `publish` does.
- That a file counts as withdrawn just when installers would skip it, on each kind of JSON value, and
  that a blank reason is refused.
- That only the phrases above make a name used up or taken, with each of their words left out in
  turn, and that a refusal's words are shown.
- That `publish` adds documentation where there's none, and moves the link beside other documentation.
- That a finished withdrawal is reported as one, and that a used-up name is believed only after a
  wait for the listing.
- Kills, lost and late calls, saves that are taken and not stored, a listing that lags, and
  several volunteers at once.
- All of it against fake servers, and never a real index. The largest run has 60 wheels, one of them
  100 MB, two files with 10 MB of metadata, a docs.zip of 100 MB, and 300 earlier releases. Every
  file's metadata is held in memory, which takes its own size and about 100 bytes more for each field.

## What's checked as it runs

- A file is refused if its size or time changes while it's being checked.
- A file's hash is checked again on every upload, so one that has changed never arrives whole.
- The documentation server is asked to refuse a save if the site has changed since it was read.
