# Reviews

## 2027-01-07, at 9420221

I ran the built command against an index and a site written in Python, and found one bug.

### Bug
**1. A refusal that happens to contain "previously used" gets a good release condemned.**
- Input: a release whose wheels are fine, and whose PKG-INFO has `Summary: Caches previously used
  results`, continued on a second line. `check` passes it. The index takes the wheels, and answers
  the source bundle with a 400 that quotes the field: `'Caches previously used results\n  for fast
  sums' is an invalid value for Summary. Use a single line only.` No file was ever deleted.
- Right answer: exit 3 at once, with the index's words. NOTES.md says "A file that the index refuses
  for any other reason hasn't used its name, and may be rebuilt". With "earlier" in place of
  "previously used", that's what happens.
- What it did: `publish` was silent for 292 s, and exited with 4: "numlib-2.1.0.tar.gz was deleted
  from the index, and can't come back", and "Withdraw it, and use a new version". It never showed
  the index's words. With the Summary mended, the same release then published with exit 0.
- The same came of a quoted Classifier, and of `The name 'numlib' was previously used by another
  project and isn't allowed`. With "already exists" in the Summary, it waited 298 s and exited with
  6: "the index says that it has numlib-2.1.0.tar.gz". The wording of these refusals is my own.

### For the owner to decide
I saw each of these. README.md and NOTES.md allow them, but they could hurt a user. Worst first:
1. **Should "must be withdrawn" wait for a listing that lags?** A publishes all of 2.1.0, with its
   documentation. B runs `publish` with other builds, while a listing that's 20 s behind shows only
   A's first wheel. B gets exit 4 at once, and 8 a moment later. NOTES.md allows 3 minutes of lag,
   and rule 11 holds here only because "whole" goes by the listing. A mark on the site is for good.
2. **Should `publish` undo a correction?** After `docs` mends a typo, `status` on the original folder
   exits with 3 and says to run `publish`. That puts the typo back, and prints only "is published".
3. **Should a site that hangs hold up a withdrawal?** With a site that takes calls and never answers,
   `withdraw` logged its timeouts, and marked the index only after 386 s.
4. **Should uploads go on when the site's one check fails?** With 2.1.0 marked on the site alone, one
   503 let `publish` upload every file, the source bundle too, before it exited with 7.
5. **Should any zip do as documentation?** `docs` puts up one with no entries, with exit 0. It also
   sends one whose entry is `../2.0.0/index.html` or `/etc/x`, which the site has to guard against.
6. **Should the link wait for a listing that lags?** 2.1.1 is yanked by hand, and the listing doesn't
   show that yet. `docs` exits with 0, and moves the stable link from 2.1.0 to 2.1.1.
7. **Should a tar need its end mark?** One that's cut between two entries and then gzipped, as when
   `tar` dies in a pipe, passes `check` without its later files. So does one with a zeroed header.
8. **Should `docs` be able to restore a bundle?** If the site has lost it and versions.json still has
   its hash, `docs` sends nothing and prints "is documented".
9. **Should a 404 mean that there's nothing to withdraw?** An index that answers 404, as it may for a
   mistyped INDEX_URL, makes `withdraw` say so and exit with 1, while the release stays up.

### What else I tried, and found right
- `docs` with 30 missing or odd variables, with no source bundle, and on a withdrawn release.
- versions.json with odd numbers, nulls, repeated keys, two spellings of a version, and a link to a
  preview. Epochs, post-releases, dates as versions, and old and compound platform names.
- Archives from GNU tar, git, Info-ZIP and Python: sparse, streamed, Zip64, nested, in several gzip
  members, and with 200,000 entries (1 s). Links, a pipe, and names that aren't UTF-8.
- An upload that takes 100 s, an early 403, Retry-After, redirects, a file replaced during the run,
  three signals and a second run, and seven commands at once.
- A series of 3,000 releases with 183,000 files, where `publish` took 32 s.
