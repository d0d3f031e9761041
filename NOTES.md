# Notes

## Open questions
- **Who finishes the documentation of a release that has a late platform?** A folder without that
  wheel gets exit code 8 and changes nothing, even if the site lacks the release. So it takes a
  folder that has every file on the index, and promises the late platform too.

## Rules that must always hold
1. Nothing is uploaded until every promised platform has exactly one matching build.
2. A file that's already on the index counts as done only if its bytes match mine.
3. The source bundle goes last, once the index lists every build with my bytes.
4. Nothing is added to a release that's known to be withdrawn, or that has files that aren't mine.
5. The documentation of a release appears only once all of that release is on the index.
6. The stable link never moves to a preview, a withdrawn release or an older series.
7. After a failure I'm told whether to finish or withdraw, and an outage never makes me withdraw.
8. A release is called published or withdrawn only after both servers have been read and show it so.
9. No change to the site clears a withdrawn mark, or touches another version's documentation.
10. Nothing is uploaded unless every archive unpacks, and every wheel says inside that it's for the
    project, version and platforms in its name.
11. Having different files never gets me told to withdraw a release that the index has whole, and is
    never called success.

## Other rules
- The index is a Python one, with wheels, PyPI's upload form and the JSON listing of PEP 691. The
  call that withdraws a release, and the documentation server's calls, are our own.
- Only a person withdraws a release. After a failure, the command just says whether to.
- A build matches a platform only if its name lists exactly that platform. A newer glibc or macOS,
  `abi3` and `universal2` stand for nothing else. `manylinux2014` and the like equal their new names.
- A wheel for no promised platform, or any other file in dist/, is refused. Hidden files are ignored.
- Every entry of a wheel, a .zip source bundle and docs.zip has to unpack to its recorded size and
  checksum. It may be stored or deflated, in Zip64 too, and not encrypted.
- A zip is refused too if its records disagree with each other, its entries overlap, or bytes were
  put before or after it, though some tools would unpack it.
- A .tar.gz has to unpack with the right checksum, and only zeros may follow it. The files inside it
  aren't looked at.
- A wheel has exactly one NAME-VERSION.dist-info folder at its top, with its project and version in
  any equal spelling. Deeper ones don't count, and two spellings are two folders.
- That folder has one WHEEL file, whose `Tag:` lines cover every platform in the wheel's name, and
  may cover more. They're read as a name is, and may have Windows line ends. One that can't be read
  covers nothing.
- One run names every file that's refused.
- Versions follow PEP 440, so 2.1 is 2.1.0. A preview is an alpha, a beta, a candidate or a
  development build. A series is the epoch and the first two numbers.
- Files on the index that aren't wheels or source bundles, such as eggs, are ignored.
- In a listing, a source bundle's version is all that follows the project's name, so
  numlib-1.0-3.tar.gz is 1.0.post3. In the folder, a file's version can't have a dash.
- One withdrawn file is enough to stop a release's uploads, and to keep the stable link away. Until
  every file and the site are marked, `status` and `publish` say to run `withdraw`. They say the same
  if the site doesn't answer, or the withdrawal began while they ran.
- The index has a release whole if it lists a source bundle of that version, and a build for every
  platform that I promise, whoever's they are. Files that aren't mine then give exit code 8, and
  otherwise 4. A withdrawn mark comes before either.
- A file that the index lists without a SHA-256 hash is neither done nor a reason to withdraw.
- A name that was deleted from the index means that the release must be withdrawn. The listing
  doesn't show such names, so `publish` finds this out and `status` can't. It first waits 3 to 6
  minutes for the listing, and if that shows the file with my bytes, it counts as done.
- If a whole release is deleted from the index, `withdraw` finds nothing to do, and the stable link
  stays on it.
- The listing may be up to 3 minutes behind. Beyond that, an index that answers "already been used"
  for a file that it has can get a good release condemned. `withdraw` doesn't wait for a release to
  be listed, and says that there's nothing to withdraw.
- Uploads don't wait for the site. It's asked once, before the first, whether the release is being
  withdrawn. If it doesn't answer, or is marked later, only a mark on the index stops them.
- While the index says that a name is taken and doesn't list it, the release is undecided.
- A file that the index refuses for any other reason hasn't used its name, and may be rebuilt.
- Builds go up one at a time in order of name, and the first has to be listed before the rest go.
- `publish` gives up after 12 tries with no progress, which wait for up to 6 minutes in all, or
  longer if the index asks. Each listing gets 4 tries, and each step at the documentation server 6.
- versions.json is read again after each save, and has to show the change, with the stable link in
  its place. If it never does, `publish` exits with 3, and `withdraw` still marks the index and exits
  with 7. docs.zip isn't read back.
- Documentation can be replaced: publish again with another docs.zip.
- A good release has its source bundle on the index, and is neither a preview nor withdrawn. Each
  update moves the stable link to the newest good release with documentation in the newest series
  that has a good release. While there's none, it goes to the newest such release of its own series.
- The link goes back only from a withdrawn release or a preview, and never enters a series that's
  older than the newest good one. A link to a name such as "nightly" is left alone.
- With nowhere to go, the link stays, even on a withdrawn release, and `withdraw` says so.
- `withdraw` marks the documentation before the index.
- `withdraw` is done only when the index lists every file of the release as withdrawn. It reads the
  listing up to 12 times for that, over up to 6 minutes.
- A release that's yanked by hand keeps its documentation unmarked until `withdraw` is run.
