#!/usr/bin/env python3
# Compares the built command with Python's zipfile, which pip uses. Each form of zip that zipfile
# writes has to pass, and no damaged copy may pass unless zipfile still unpacks all of it.
import io
import itertools
import json
import os
import pathlib
import re
import subprocess
import unittest.mock
import zipfile

files = {"a/": b"", "a/b.py": b"def add(a, b): return a + b\n" * 3, "é": b"c"}


class Pipe(io.BytesIO):  # zipfile can't go back, so it writes each entry's sizes after its data.
    def seek(self, *_):
        raise OSError


def pack(files, method, is_zip64=False, is_streamed=False):
    out = Pipe() if is_streamed else io.BytesIO()
    with unittest.mock.patch("zipfile.ZIP64_LIMIT", 0 if is_zip64 else zipfile.ZIP64_LIMIT):
        with zipfile.ZipFile(out, "w", method) as archive:
            for name, contents in files.items():
                with archive.open(name, "w", force_zip64=is_zip64) as entry:
                    entry.write(contents)
    return out.getvalue()


def unpacks(data):
    try:
        with zipfile.ZipFile(io.BytesIO(data)) as archive:
            return {name: archive.read(name) for name in archive.namelist()} == files
    except Exception:
        return False


def damaged_copies(whole):
    for at, byte in enumerate(whole):
        for other in [bytes([byte ^ 1]), bytes([byte ^ 0xff]), b"\0" * 8, b"\xff" * 8]:
            yield whole[:at] + other + whole[at + len(other):]
        yield whole[:at] + whole[at + 1:]


whole = [pack(files, *form) for form in itertools.product(
    [zipfile.ZIP_STORED, zipfile.ZIP_DEFLATED], [False, True], [False, True])]
assert all(map(unpacks, whole))
good = whole + [pack({}, zipfile.ZIP_STORED), pack({str(n): b"x" for n in range(70_000)}, zipfile.ZIP_DEFLATED)]
bad = [copy for data in whole for copy in damaged_copies(data) if not unpacks(copy)]
bad += [pack(files, zipfile.ZIP_BZIP2), pack(files, zipfile.ZIP_LZMA)]

# One run judges them all, as source bundles. One that unpacks gets as far as having no PKG-INFO.
dist = pathlib.Path("folder/dist")
dist.mkdir(parents=True)
pathlib.Path("folder/release.json").write_text(json.dumps({"project": "n", "version": "0", "platforms": []}))
for number, data in enumerate(good + bad):
    (dist / f"n-{number}.zip").write_bytes(data)

ran = subprocess.run([os.environ["PROGRAM"], "check", "folder"], capture_output=True, text=True, timeout=300)
assert ran.returncode == 1, ran.stderr[-1000:]
refused = {int(number) for number in re.findall(r"^release: n-(\d+)\.zip (?!has no PKG-INFO)", ran.stderr, re.M)}
wrong = refused ^ set(range(len(good), len(good + bad)))
assert not wrong, f"{len(wrong)} of {len(good + bad)} are judged wrongly, such as n-{min(wrong)}.zip"
