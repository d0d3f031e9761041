#!/usr/bin/env python3
# Runs the built command over real sockets, on 60 real wheels (one of 100 MB) and a project that has
# 300 earlier releases. PROGRAM is the command, and PORT is a free port.
import hashlib
import http.server
import io
import itertools
import json
import os
import pathlib
import subprocess
import tarfile
import threading
import urllib.parse
import zipfile

pythons = ["cp311-cp311", "cp312-cp312", "cp313-cp313", "cp314-cp314", "cp314-cp314t", "pp311-pypy311_pp73"]
systems = [
    "macosx_14_0_arm64", "macosx_14_0_x86_64", "manylinux_2_28_aarch64", "manylinux_2_28_s390x",
    "manylinux_2_28_x86_64", "musllinux_1_2_aarch64", "musllinux_1_2_x86_64", "win32", "win_amd64", "win_arm64",
]
platforms = [f"{python}-{system}" for python, system in itertools.product(pythons, systems)]


def file_names(version):
    return [f"numlib-{version}-{platform}.whl" for platform in platforms] + [f"numlib-{version}.tar.gz"]


def sha256(data):
    return hashlib.sha256(data).hexdigest()


# Each file has a summary of its own. The large wheel's metadata and the source bundle's take 10 MB.
def metadata(name):
    is_large = name in (wheels[7], source)
    fields = [("Metadata-Version", "2.4"), ("Name", "NumLib"), ("Version", "2.0.1"), ("Summary", name),
              ("License", "Free\n  for all,\r\n\tné"), ("Requires-Python", ">=3.11")]
    fields += [("Keywords", f"word {number}") for number in range(100_000 if is_large else 3)]
    head = "".join(f"{field}: {value}\n" for field, value in fields) + "\n"
    description = "# numlib\r\n\n--\r".ljust(10_000_000 - len(head.encode()) if is_large else 0)
    sent = [(field.lower().replace("-", "_"), value) for field, value in fields]
    return (head + description).encode(), sent + [("description", description)]


def write_zip(path, size):
    with zipfile.ZipFile(path, "w") as archive:
        archive.writestr("contents", os.urandom(size))
        if str(path).endswith(".whl"):
            project, version, tag = path.stem.split("-", 2)
            archive.writestr(f"{project}-{version}.dist-info/WHEEL", f"Wheel-Version: 1.0\nTag: {tag}\n")
            archive.writestr(f"{project}-{version}.dist-info/METADATA", metadata(path.name)[0])
        archive.comment = b"a comment follows the last record"


# The folder.
dist = pathlib.Path("folder/dist")
dist.mkdir(parents=True)
*wheels, source = file_names("2.0.1")
for wheel in wheels:
    write_zip(dist / wheel, 100 << 20 if wheel == wheels[7] else 1 << 20)
with tarfile.open(dist / source, "w:gz") as archive:
    entry = tarfile.TarInfo("numlib-2.0.1/PKG-INFO")
    entry.size = 10_000_000
    archive.addfile(entry, io.BytesIO(metadata(source)[0]))
write_zip("folder/docs.zip", 20 << 20)
manifest = {"project": "numlib", "version": "2.0.1", "platforms": platforms}
pathlib.Path("folder/release.json").write_text(json.dumps(manifest))

# The servers.
earlier = [f"1.{minor}.{patch}" for minor in range(30) for patch in range(10)][1:] + ["2.0.0"]
listing = {name: {"filename": name, "hashes": {"sha256": "0" * 64}, "yanked": False}
           for version in earlier for name in file_names(version)}
site = json.dumps({"stable": "2.0.0", "versions": [{"version": v, "bundle": "0" * 64} for v in earlier]}).encode()
uploads, bundles = [], []
refused = {wheels[30]}


def parse_form(content_type, body):
    fields = []
    for part in body.split(b"--" + content_type.split("boundary=")[1].encode())[1:-1]:
        head, value = part.split(b"\r\n\r\n", 1)
        quoted = head.decode().split('"')
        fields.append((quoted[1], (quoted[3], value[:-2]) if len(quoted) > 3 else value[:-2].decode()))
    return fields


class Servers(http.server.BaseHTTPRequestHandler):
    def do_GET(self):
        if self.path == "/simple/numlib/":
            self.reply(200, json.dumps({"files": list(listing.values())}).encode())
        else:
            assert self.path == "/docs/numlib/versions.json", self.path
            self.reply(200, site)

    def do_POST(self):
        assert self.path == "/legacy/", self.path
        body = self.rfile.read(int(self.headers["Content-Length"]))
        if "multipart" not in self.headers["Content-Type"]:
            form = dict(urllib.parse.parse_qsl(body.decode()))
            assert form[":action"] == "yank"
            for name in file_names(form["version"]):
                listing[name]["yanked"] = form["reason"]
            return self.reply(200)

        fields = parse_form(self.headers["Content-Type"], body)
        form = dict(fields)
        name, content = form["content"]
        assert fields[5:-1] == metadata(name)[1]
        assert form["sha256_digest"] == sha256(content) and content == (dist / name).read_bytes()
        if name in refused:
            return self.reply(400, b"Project size too large.")
        uploads.append(name)
        listing[name] = {"filename": name, "hashes": {"sha256": sha256(content)}, "yanked": False}
        if name != wheels[3]:  # That one's connection closes with no reply.
            self.reply(200)

    def do_PUT(self):
        global site
        body = self.rfile.read(int(self.headers["Content-Length"]))
        if self.path == "/docs/numlib/versions.json":
            assert self.headers["If-Match"] == f'"{sha256(site)}"'
            site = body
        else:
            assert self.path == f"/docs/numlib/bundles/{sha256(body)}.zip", self.path
            bundles.append(sha256(body))
        self.reply(201)

    def reply(self, status, body=b""):
        self.send_response(status)
        self.send_header("Content-Length", str(len(body)))
        self.send_header("ETag", f'"{sha256(body)}"')
        self.end_headers()
        self.wfile.write(body)

    def log_message(self, *_):
        pass


server = http.server.ThreadingHTTPServer(("127.0.0.1", int(os.environ["PORT"])), Servers)
threading.Thread(target=server.serve_forever, daemon=True).start()
url = f"http://127.0.0.1:{server.server_port}"
settings = {
    "INDEX_URL": f"{url}/simple/", "UPLOAD_URL": f"{url}/legacy/", "UPLOAD_TOKEN": "placeholder",
    "DOCS_URL": f"{url}/docs", "DOCS_TOKEN": "placeholder",
}


def run(exit_code, *arguments, **changes):
    ran = subprocess.run([os.environ["PROGRAM"], *arguments], env={**os.environ, **settings, **changes},
                         capture_output=True, text=True, timeout=300)
    assert ran.returncode == exit_code, ran
    return ran.stdout + ran.stderr


assert run(0, "check", "folder") == "numlib 2.0.1 is ready, with 61 files.\n"
assert run(0, "describe", "folder").startswith(f"{min(wheels)}\nmetadata_version: 2.4\n")
description = metadata(source)[1][-1][1]
assert run(0, "describe", "folder", "--file", source).endswith(f"word 99999\ndescription: {len(description)} bytes\n")
assert "Project size too large." in run(3, "publish", "folder")
assert source in run(3, "status", "folder") and not bundles

refused.clear()
run(0, "publish", "folder")
assert uploads == sorted(wheels) + [source]
assert bundles == [sha256(pathlib.Path("folder/docs.zip").read_bytes())]
assert json.loads(site)["stable"] == "2.0.1"
run(0, "status", "folder")

# The documentation is corrected with no upload token, and a dist that isn't even a folder.
pathlib.Path("fix").mkdir()
os.mkfifo("fix/dist")
pathlib.Path("fix/release.json").write_text(json.dumps(manifest))
write_zip("fix/docs.zip", 100 << 20)
for _ in range(2):
    assert run(0, "docs", "fix", UPLOAD_URL="nowhere", UPLOAD_TOKEN="") == "numlib 2.0.1 is documented.\n"
assert bundles[1:] == [sha256(pathlib.Path("fix/docs.zip").read_bytes())]
for command in ("status", "publish"):
    assert run(0, command, "folder").endswith("To replace that, run docs.\n")
assert len(bundles) == 2 and json.loads(site)["versions"][-1]["bundle"] == bundles[1]

write_zip(dist / wheels[0], 1000)
assert "other bytes" in run(8, "publish", "folder")

run(0, "withdraw", "numlib", "2.0.1", "--reason", "wrong sums on s390x")
assert listing[source]["yanked"] == "wrong sums on s390x"
assert json.loads(site)["stable"] == "2.0.0"
run(5, "status", "folder")
run(5, "docs", "fix")
