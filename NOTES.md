# Notes

## Open questions
- **Which servers?** SPEC.md names none. The index is taken to be a Python one, with wheels, PyPI's
  upload form and the JSON listing of PEP 691. No standard has a call that withdraws a release, or
  one for a documentation server, so those are our own.
- **Should a failed release be withdrawn without asking?** We say no. The command decides, and a
  person runs `withdraw`, because a folder of rebuilt files looks just like a spoiled release.
- **Where does the stable link go when the only release of its series is withdrawn?** Every other
  place is a preview, withdrawn or in an older series, so it stays, and the command says so.

## Rules that must always hold
1. Nothing is uploaded until every promised platform has exactly one matching build.
2. A file that's already on the index counts as done only if its bytes match mine.
3. The source bundle goes last, once the index lists every build with my bytes.
4. Nothing is added to a release that's withdrawn, or that has files that aren't mine.
5. The documentation of a release appears only once all of that release is on the index.
6. The stable link never moves to a preview, a withdrawn release or an older series.
7. After a failure I'm told whether to finish or withdraw, and an outage never makes me withdraw.
