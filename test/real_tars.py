#!/usr/bin/env python3
# Compares the built command with Python's tarfile, which pip uses. It has to find the same PKG-INFO
# in each format that tarfile writes, and no damaged copy may pass unless tarfile still finds that one.
import gzip
import io
import itertools
import json
import os
import pathlib
import re
import subprocess
import tarfile


def pack(tar_format, top):
    out = io.BytesIO()
    with tarfile.open(fileobj=out, mode="w", format=tar_format, pax_headers={"comment": "git"}) as archive:
        for name, kind, contents in [
            ("", tarfile.DIRTYPE, b""),
            ("n.egg-info/PKG-INFO", tarfile.REGTYPE, b"Name: deeper\n"),
            ("link", tarfile.SYMTYPE, b""),
            ("PKG-INFO", tarfile.REGTYPE, b"Name: top\n"),
        ]:
            entry = tarfile.TarInfo(f"{top}/{name}")
            entry.type, entry.size, entry.mtime = kind, len(contents), 1.5
            if entry.issym():
                entry.linkname = "a" * (100 if tar_format == tarfile.USTAR_FORMAT else 200)
            archive.addfile(entry, io.BytesIO(contents))
    return out.getvalue()


def has_top_pkg_info(data):
    try:
        with tarfile.open(fileobj=io.BytesIO(data)) as archive:
            found = [entry for entry in archive if re.fullmatch(r"(\./)?[^/]+/PKG-INFO", entry.name)]
            return [archive.extractfile(entry).read() for entry in found] == [b"Name: top\n"]
    except Exception:
        return False


def damaged_copies(whole):
    for at, byte in enumerate(whole):
        if byte:
            yield whole[:at] + bytes([byte ^ 1]) + whole[at + 1:]
            yield whole[:at]


formats = [tarfile.USTAR_FORMAT, tarfile.GNU_FORMAT, tarfile.PAX_FORMAT]
good = [pack(*form) for form in itertools.product(formats, ["n-0", "./n-0", "n" * 91, "n" * 92, "é" * 70])]
assert all(map(has_top_pkg_info, good))
bad = [copy for tar_format in formats for copy in damaged_copies(pack(tar_format, "n" * 120))
       if not has_top_pkg_info(copy)]

# One run judges them all. It quotes each Name that it finds, since that isn't the project's.
dist = pathlib.Path("tars/dist")
dist.mkdir(parents=True)
pathlib.Path("tars/release.json").write_text(json.dumps({"project": "n", "version": "0", "platforms": []}))
for number, data in enumerate(good + bad):
    (dist / f"n-{number}.tar.gz").write_bytes(gzip.compress(data))

ran = subprocess.run([os.environ["PROGRAM"], "check", "tars"], capture_output=True, text=True, timeout=300)
assert ran.returncode == 1, ran.stderr[-1000:]
found = {int(number) for number in re.findall(r'^release: n-(\d+)\.tar\.gz has Name "top"', ran.stderr, re.M)}
wrong = found ^ set(range(len(good)))
assert not wrong, f"{len(wrong)} of {len(good + bad)} are judged wrongly, such as n-{min(wrong)}.tar.gz"
