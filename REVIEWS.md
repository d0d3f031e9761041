# Reviews

Bugs 1 to 3 have since been mended, and so have the owner's points 2, 4 and 10. The rest are open.

## 2027-01-07, at 9420221

I ran the built command against an index and a site written in Python, and found one bug.

### Bug
**1. A refusal that happens to contain "previously used" gets a good release condemned.**
- Input: a release whose wheels are fine, and whose PKG-INFO has `Summary: Caches previously used
  results`, continued on a second line. `check` passes it. The index takes the wheels, and answers
  the source bundle with a 400 that quotes the field: `'Caches previously used results\n  for fast
  sums' is an invalid value for Summary. Use a single line only.` No file was ever deleted.
- Right answer: exit 3 at once, with the index's words. NOTES.md says "A file that the index refuses
  for any other reason hasn't used its name, and may be rebuilt". With "earlier" in place of
  "previously used", that's what happens.
- What it did: `publish` was silent for 292 s, and exited with 4: "numlib-2.1.0.tar.gz was deleted
  from the index, and can't come back", and "Withdraw it, and use a new version". It never showed
  the index's words. With the Summary mended, the same release then published with exit 0.
- The same came of a quoted Classifier, and of `The name 'numlib' was previously used by another
  project and isn't allowed`. With "already exists" in the Summary, it waited 298 s and exited with
  6: "the index says that it has numlib-2.1.0.tar.gz". The wording of these refusals is my own.

### For the owner to decide
I saw each of these. README.md and NOTES.md allow them, but they could hurt a user. Worst first:
1. **Should "must be withdrawn" wait for a listing that lags?** A publishes all of 2.1.0, with its
   documentation. B runs `publish` with other builds, while a listing that's 20 s behind shows only
   A's first wheel. B gets exit 4 at once, and 8 a moment later. NOTES.md allows 3 minutes of lag,
   and rule 11 holds here only because "whole" goes by the listing. A mark on the site is for good.
2. **Should `publish` undo a correction?** After `docs` mends a typo, `status` on the original folder
   exits with 3 and says to run `publish`. That puts the typo back, and prints only "is published".
3. **Should a site that hangs hold up a withdrawal?** With a site that takes calls and never answers,
   `withdraw` logged its timeouts, and marked the index only after 386 s.
4. **Should uploads go on when the site's one check fails?** With 2.1.0 marked on the site alone, one
   503 let `publish` upload every file, the source bundle too, before it exited with 7.
5. **Should any zip do as documentation?** `docs` puts up one with no entries, with exit 0. It also
   sends one whose entry is `../2.0.0/index.html` or `/etc/x`, which the site has to guard against.
6. **Should the link wait for a listing that lags?** 2.1.1 is yanked by hand, and the listing doesn't
   show that yet. `docs` exits with 0, and moves the stable link from 2.1.0 to 2.1.1.
7. **Should a tar need its end mark?** One that's cut between two entries and then gzipped, as when
   `tar` dies in a pipe, passes `check` without its later files. So does one with a zeroed header.
8. **Should `docs` be able to restore a bundle?** If the site has lost it and versions.json still has
   its hash, `docs` sends nothing and prints "is documented".
9. **Should a 404 mean that there's nothing to withdraw?** An index that answers 404, as it may for a
   mistyped INDEX_URL, makes `withdraw` say so and exit with 1, while the release stays up.

### What else I tried, and found right
- `docs` with 30 missing or odd variables, with no source bundle, and on a withdrawn release.
- versions.json with odd numbers, nulls, repeated keys, two spellings of a version, and a link to a
  preview. Epochs, post-releases, dates as versions, and old and compound platform names.
- Archives from GNU tar, git, Info-ZIP and Python: sparse, streamed, Zip64, nested, in several gzip
  members, and with 200,000 entries (1 s). Links, a pipe, and names that aren't UTF-8.
- An upload that takes 100 s, an early 403, Retry-After, redirects, a file replaced during the run,
  three signals and a second run, and seven commands at once.
- A series of 3,000 releases with 183,000 files, where `publish` took 32 s.

## 2027-01-07, second review, at f3d54ac

The code is the same, so all of the above is still open. I ran the built command against new servers
in Python, with pip 23.2.1 as the installer, and found two more bugs. Each needs a server that strays
a little from its contract.

### Bugs
**2. A withdrawal with an empty reason is called done, while pip still installs the release.**
- Input: 2.1.0 and 2.1.1 are published. Run `withdraw numlib 2.1.1 --reason ""`, as a script does
  when its variable isn't set. The index lists the reason as `yanked`, just as the one in
  test/real_size.py does, so each file has `"yanked": ""`. One that lists `true` isn't affected.
- Right answer: anything but "withdrawn", unless the files really are. Rule 8 asks that the index
  show it so. By PEP 691 a reason isn't empty, and only a truthy `yanked` marks a file.
- What it did: it printed "numlib 2.1.1 is withdrawn." and exited with 0, and `status` gave 5. Then
  `pip download numlib` took 2.1.1, with no warning. With `--reason "wrong sums"`, it takes 2.1.0.
  Running `withdraw` again with a real reason sends nothing and exits with 0, so it can't mend this.
- The other way round, on an index that gives `"yanked": ""` for live files, `publish` stops after
  the first wheel of a good release, with exit 7 and "Run withdraw".

**3. Files are added to a release that the site shows as withdrawn, if its ETag is weak.**
- Input: the index has one wheel of 2.1.0, and only the site has it marked, as after a `withdraw`
  whose yank was refused. The site answers 200 with `{"versions": [{"version": "2.1.0", "withdrawn":
  true}]}` and `ETag: W/"1"`, as it may once a proxy is put before it. Run `publish`.
- Right answer: upload nothing (rule 4). README.md says that once the site "has shown the release as
  withdrawn, nothing more is uploaded, and you're never told that it can be finished". NOTES.md
  excuses only a site that doesn't answer, or is marked later. README.md does ask for a strong ETag,
  but the mark can be read without one.
- What it did: it uploaded the other wheel and the source bundle, which can't be undone. Only then
  did it complain of the ETag, and it exited with 3: "The release can be finished". The same came of
  no ETag, and of another version's entry with `"withdrawn": "old"`.

### For the owner to decide
I saw each of these too, and the numbers go on from the list above. Worst first:

10. **Should adding a late platform condemn a published release?** 2.1.0 is out for Linux and
    Windows, with its documentation, and the build service has deleted the files. A volunteer adds
    macOS to release.json and rebuilds. `status` and `publish` exit with 4, "Withdraw it", and not 8,
    since "whole" goes by the new promise. So does a folder that promises macOS alone.
11. **Should "is published" rest on INDEX_URL alone?** After a rehearsal on a test index, someone
    changes the other variables and forgets that one. `publish` uploads nothing, puts up the
    documentation, moves the stable link and exits with 0. The real index has no file.
12. **Should a listing that's down stop a withdrawal?** With 503s from the listing alone, `withdraw`
    gives up after 4 s, and calls neither the site nor UPLOAD_URL. It exits with 7, "A withdrawal has
    begun", though none has, and even for a version that never existed. Later, `status` gives 0.
13. **Should a wheel that pip can't install pass `check`?** These do: one with no RECORD, one with no
    Wheel-Version, and one with an entry `../x.py`. So does `Summary: x`, a lone CR and
    `Requires-Python: >=4`, which pip reads as two fields, though the other files have no such range.
14. **Should a 410 count as a project with no files?** README.md says so only of a 404. `status` then
    says that the release can be finished, and `withdraw` that there's nothing to withdraw. `status`
    says the same of an empty listing that's marked as quarantined, or has `api-version` 2.0.
15. **Should HTTPS_PROXY be used?** It's ignored, so a volunteer behind a proxy can't reach the index.

### What else I tried, and found right
- The real METADATA and WHEEL files of 94 installed packages. Each form, read by Werkzeug, had just
  what Python's `email` reads. `describe` and the form keep control characters as they are.
- 4,000 random spellings of versions against `packaging`, and 518 random runs of `publish`, `docs`
  and `withdraw` against a model of the stable link.
- Zips from Go, `jar` and Python, with 65,535 and 65,536 entries, and with entries of 4 GiB. Tars
  with one of 8 GiB. A docs.zip of 4.4 GB (15 s, 29 MB of memory), and 400 wheels with 64 descriptors.
- HTTPS with a trusted and an untrusted root, connections that are kept open or closed without
  notice, and listings that are gzipped, cut short, empty or HTML.
- A withdrawal during the last upload, odd paths and arguments, and an output that's full or closed.
