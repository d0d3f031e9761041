# Notes

## Rules that must always hold
1. Nothing is uploaded until every promised platform has exactly one matching build.
2. Nothing is uploaded unless every archive unpacks, every wheel says inside that it's for the
   project, version and platforms in its name, every file's metadata is of this project and version,
   and all agree on Requires-Python.
3. Nothing is uploaded until the site has been read, and nothing is added to a release that's known
   to be withdrawn on either server, or that has files that aren't mine.
4. A file that's already on the index counts as done only if its bytes match mine.
5. The source bundle goes last, once the index lists every build with my bytes.
6. The metadata that goes with a file is exactly what the uploaded bytes say, and what `describe`
   shows. It can't change which file is uploaded, its hash or its type.
7. The documentation of a release appears only once all of that release is on the index.
8. The stable link never moves to a preview, a withdrawn release or an older series.
9. No change to the site clears a withdrawn mark, or touches another version's documentation, and
   `publish` never replaces documentation that the site already has.
10. After a failure I'm told whether to finish or withdraw, and an outage never makes me withdraw.
11. Having different files never gets me told to withdraw a release whose source bundle and a build
    are on the index, and is never called success.
12. A release is called published, documented or withdrawn only after both servers have been read and
    show it so. For `docs`, the site has to show this docs.zip for that version.
13. `docs` never changes anything on the index, and never tells me that a release must be withdrawn.

## Other rules

### Names and versions
- A build matches a platform only if its name lists exactly that platform. A newer glibc or macOS,
  `abi3` and `universal2` stand for nothing else. `manylinux2014` and the like equal their new names.
- A wheel for no promised platform, or any other file in dist/, is refused. Hidden files are ignored.
- Versions follow PEP 440, so 2.1 is 2.1.0. A preview is an alpha, a beta, a candidate or a
  development build. A series is the epoch and the first two numbers.
- In a listing, a source bundle's version is all that follows the project's name, so
  numlib-1.0-3.tar.gz is 1.0.post3. In the folder, a file's version can't have a dash.

### Archives
- Every entry of a wheel, a .zip source bundle and docs.zip has to unpack to its recorded size and
  checksum. It may be stored or deflated, in Zip64 too, and not encrypted. A zip is also refused if
  its records disagree with each other, its entries overlap, or bytes were put before or after it.
- A .tar.gz has to unpack with the right checksum, and only zeros may follow it. It holds a V7,
  ustar, GNU or pax tar, whose headers have the right checksums and whose entries are whole. A long
  name or a pax header may take up to 10 MB. What follows the tar's end mark is ignored.
- A wheel has exactly one NAME-VERSION.dist-info folder at its top, with its project and version in
  any equal spelling. Deeper ones don't count, and two spellings are two folders.
- That folder has one WHEEL file, whose `Tag:` lines cover every platform in the wheel's name, and
  may cover more. They're read as a name is, and may have Windows line ends. One that can't be read
  covers nothing.
- One run names every file that's refused, and each field at fault. A file that doesn't unpack, isn't
  the wheel that its name says, or has no metadata that can be read, is named for that alone.

### Metadata
- A wheel's metadata is the METADATA in that folder, and a source bundle's is the PKG-INFO directly
  inside a folder at its top, whatever that's called. There has to be exactly one, as a plain file
  in UTF-8 of at most 10,000,000 bytes. `./a/PKG-INFO` is `a/PKG-INFO`.
- Metadata has `Field: value` lines up to the first empty line, with LF or CR LF after each. A name
  is letters, digits and dashes, in any case. Only the spaces after the colon are dropped, so a tab
  there, a lone CR and spaces at the end are part of the value.
- A line that begins with a space or a tab continues the value, which keeps the indent, and the line
  end as it's written. Any other line is refused. All that follows the empty line is the
  description, unless it's blank.
- A file with both a Description field and a description is refused. The field alone is sent, and
  shown by `describe`, as any other is.
- Each file has Metadata-Version, Name and Version once, and Requires-Python at most once. Name and
  Version are the release's, in any equal spelling, with no spaces after them.
- Requires-Python is compared apart from spaces and the order of its comma-separated parts.
  Having none differs from having one, even an empty one. Other fields may differ.
- A field can't take a name that the upload form needs: Protocol-Version, Filetype, Pyversion,
  Content, Sha256-Digest, the index's other hashes MD5-Digest and Blake2-256-Digest, or -Charset-.
- In release.json's `metadata`, `summary` has to be every file's only Summary. `requires_dist` has to
  be all of a wheel's Requires-Dist lines, in any order and with any spaces.
- Where spaces don't matter, nor do tabs and line ends. A part or a line that's repeated counts twice.
- Each upload carries all of its own file's fields, in order, with their values as they're spelled,
  and then the description. A name goes in lower case with underscores for dashes, but Classifier
  goes as `classifiers` and Project-URL as `project_urls`.
- `describe` prints values as they're sent, so one that's continued takes several lines. By default
  it shows the first build in order of name, whatever the index already has.

### The listing
- Files on the index that aren't wheels or source bundles, such as eggs, are ignored.
- A file is withdrawn only if its `yanked` is truthy, as installers read it. So `""` is no mark, and
  nor are `0`, `[]` and `{}`.
- A file that the index lists without a SHA-256 hash is neither done nor a reason to withdraw.
- Exit code 8 calls a release whole if the index has what `docs` needs, going by my release.json.
- The listing may be up to 3 minutes behind. Beyond that, an index that answers "already been used"
  for a file that it has can get a good release condemned. `withdraw` and `docs` don't wait for a
  release to be listed, and exit with 1.

### Uploading
- Builds go up one at a time in order of name, and the first has to be listed before the rest go.
- Before `publish` believes that a name is used up, it waits 3 to 6 minutes for the listing. If that
  shows the file with my bytes, it counts as done.
- While the index says that a name is taken and doesn't list it, the release is undecided.
- A file that the index refuses for any other reason hasn't used its name, and may be rebuilt.
- When the index refuses an upload or a withdrawal, the first 500 bytes of its answer are shown, on
  one line. All of the answer is searched for README.md's phrases.
- `publish` gives up after 12 tries with no progress, which wait for up to 6 minutes in all, or
  longer if the index asks. Each listing gets 4 tries, and each step at the documentation server 6.
- After a late platform is added, `publish` takes a folder that has every file on the index, and
  promises that platform too. One without it gets exit code 8. `docs` takes either release.json.

### Marks and outages
- A withdrawn mark comes first, then the exit code 4 or 8 that other files give, and then a site that
  can't be read or understood. But if the index lists no file of the version, `docs` exits with 1
  even if the site has it marked.
- One withdrawn file is enough to stop a release's uploads. Until every file and the site are marked,
  `status` and `publish` say to run `withdraw`. They say the same if the site doesn't answer, or the
  withdrawal began while they ran. `docs` leaves `withdraw` to whoever began.
- If every file is uploaded and the site can't be read, `publish` exits with 3 and `status` with 6.
- Without a strong ETag, a mark counts for every command, and uploads go ahead if there's none. But
  nothing is sent to the site, and the release isn't called published or documented.
- `withdraw` is done only when the index lists every file of the release as withdrawn. It reads the
  listing up to 12 times for that, over up to 6 minutes.
- A release that's yanked by hand keeps its documentation unmarked until `withdraw` is run.

### The documentation site
- When versions.json is read again after a save, it has to have the stable link in its place too. If
  it never shows the change, `publish` exits with 3, and `withdraw` still marks the index and exits
  with 7.
- While the site has other documentation for a version, under any spelling, `publish` doesn't send
  docs.zip. If that goes while it's moving the stable link, it exits with 3.
- `docs` names each file that the index lacks, and doesn't look at the files' hashes. A release that
  stops being listed while it runs gives exit code 3.
- `docs` refuses a release.json that promises no platform, or whose `metadata` is malformed. It counts
  a DOCS_URL as wrong if it's plain http to another machine, since the token can't be sent there.
- Each update moves the stable link to the newest good release with documentation in the newest
  series that has a good release, or while there's none, to the newest such release of its own
  series. A good release has its source bundle on the index, and isn't a preview, or marked on the
  site or on any file. The link goes back only from a withdrawn release or a preview. It stays if
  it's on a name such as "nightly", or has nowhere to go, and `withdraw` says when that leaves it on
  the withdrawn release. It also stays on a release that's deleted from the index, where `withdraw`
  finds nothing to do.
