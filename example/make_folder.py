#!/usr/bin/env python3
# Writes a tiny release of a made-up library to the folder that's named, for README.md's example.
import json
import pathlib
import sys
import zipfile

platforms = ["cp313-cp313-manylinux_2_28_x86_64", "cp313-cp313-win_amd64"]
metadata = "Metadata-Version: 2.4\nName: numlib\nVersion: 2.1.0\nRequires-Python: >=3.13\n"
code = "def add(a, b):\n    return a + b\n"


def write_zip(path, files):
    with zipfile.ZipFile(path, "w") as archive:
        for name, text in files.items():
            # A ZipInfo has a fixed date, so a second run writes the same bytes.
            archive.writestr(zipfile.ZipInfo(name), text)


if len(sys.argv) != 2:
    sys.exit("usage: make_folder.py FOLDER")

folder = pathlib.Path(sys.argv[1])
(folder / "dist").mkdir(parents=True, exist_ok=True)
manifest = {"project": "numlib", "version": "2.1.0", "platforms": platforms}
(folder / "release.json").write_text(json.dumps(manifest, indent=2) + "\n")
write_zip(folder / "docs.zip", {"index.html": "<h1>numlib</h1>\n"})
write_zip(folder / "dist/numlib-2.1.0.zip", {"numlib-2.1.0/PKG-INFO": metadata, "numlib-2.1.0/numlib.py": code})
for platform in platforms:
    write_zip(folder / f"dist/numlib-2.1.0-{platform}.whl", {
        "numlib.py": code,
        "numlib-2.1.0.dist-info/METADATA": metadata,
        "numlib-2.1.0.dist-info/WHEEL": f"Wheel-Version: 1.0\nTag: {platform}\n",
        "numlib-2.1.0.dist-info/RECORD": "",
    })
