# release

Publishes a Python library's wheels to an index that takes each file name once, forever, and then
updates its documentation site. It keeps no state of its own, so after a failure, anyone with the
same files can run it again. Build it with `stet release -o out/release`, and ship that folder.

## A release's folder

    numlib-2.1.0/
      release.json
      docs.zip
      dist/          the wheels, and one source bundle

release.json names each promised platform as a wheel's name does. `metadata` is optional. It's sent
to the index as it stands, so it should agree with what's inside the wheels.

```json
{
  "project": "numlib",
  "version": "2.1.0",
  "platforms": ["cp313-cp313-manylinux_2_28_x86_64", "cp313-cp313-win_amd64"],
  "metadata": {"summary": "Fast sums", "requires_python": ">=3.13", "requires_dist": ["blas"]}
}
```

## Commands

    release check numlib-2.1.0      # checks the folder, and calls no server
    release status numlib-2.1.0     # says whether it can be finished, and changes nothing
    release publish numlib-2.1.0    # uploads what's missing, then updates the documentation
    release withdraw numlib 2.1.0 --reason "wrong sums on ARM"

All but `check` need these variables.

| Variable | What it is |
|-|-|
| `INDEX_URL` | The index's listings, which on PyPI are at /simple/ |
| `UPLOAD_URL`, `UPLOAD_TOKEN` | Where it takes uploads, which on PyPI is /legacy/ |
| `DOCS_URL`, `DOCS_TOKEN` | The documentation server |

| Exit code | Meaning |
|-|-|
| 0 | Done |
| 1 | The folder isn't ready, or there's nothing to withdraw. Nothing was sent |
| 2 | An argument or a variable is wrong. Nothing was sent |
| 3 | **It can be finished.** Mend the cause, and publish again |
| 4 | **It must be withdrawn,** unless someone has the files that the index has |
| 5 | It's already withdrawn |
| 6 | The servers didn't say enough to decide. Try again later |
| 7 | A withdrawal is unfinished. Withdraw again |

## What the servers have to do

The index gives listings as JSON (PEP 691) with SHA-256 hashes, and takes PyPI's upload form. To
withdraw, the command posts a form of `:action=yank`, `name`, `version` and `reason` to `UPLOAD_URL`.
PyPI has no such call, so there run `withdraw`, yank the release on the web site, and run it again.

The documentation server takes a bearer token, and these calls:
- `PUT /PROJECT/bundles/HASH.zip` stores docs.zip under its SHA-256 hash.
- `GET` and `PUT /PROJECT/versions.json` read and replace what the site shows. It has to give a
  strong ETag, and honor `If-Match` and `If-None-Match: *`. The file looks like
  `{"stable": "2.1.0", "versions": [{"version": "2.1.0", "bundle": "HASH", "withdrawn": false}]}`.

## What's proved

"The index" here means the last listing that the command read.

- Nothing is uploaded unless every promised platform has exactly one build, there's one source
  bundle, all are of this project and version, and there's no other file.
- No file is uploaded if the index has any of that version withdrawn, or not the same as yours by
  name and hash. The source bundle goes only once the index has every build with your hash.
- `publish` and `status` succeed only if the index has every file with your hash, and `publish`
  changes the documentation only then.
- They say that a release must be withdrawn only if the index has a file that isn't yours, or has
  answered that a name is used up. Only `withdraw` withdraws, and `check` and `status` send no change.
- The stable link moves only to a version that has documentation and a source bundle on the index,
  and is neither a preview nor withdrawn on either server. Its series is never older than the one
  that the link leaves, or than that of any other such release on the index.

## What's only tested

- Reading names, versions, folders and the servers' answers, hashing, and writing the requests.
- That a release does get finished or withdrawn, and that the link does move to the newest release.
- Kills, lost and late calls, a listing that lags, and several volunteers at once.
- All of it against fake servers, and never a real index. The largest run has 60 wheels, one of them
  100 MB, and 300 earlier releases.

A file's hash is checked again on every upload, so one that has changed never arrives whole.
