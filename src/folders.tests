import system { FakeDisk }
import ./packing { Packed, Style }
import ./samples { linux, source, windows }

with Fs, Disk, FileInfo = FakeDisk.new()

// Says why a folder isn't ready, when these bytes stand in for one of its files.
fn reasons(name: Str, bytes: [u8]) -> List<Text> {
  manifest = json.object().put("project", "numlib").put("version", "2.1.0")
  Fs.files["new/release.json"] = manifest.put("platforms", samples.promised).finish().into_bytes()
  for each_name in [linux, windows, source, "docs.zip"] {
    path = if each_name == "docs.zip" { "new/docs.zip" } else { "new/dist/{each_name}" }
    Fs.files[path] = if each_name == name { copy bytes } else { samples.contents(each_name) }
  }

  _ = read("new") catch stop { return stop.reasons }
  []
}

fn is_refused(name: Str, bytes: [u8]) -> Bool {
  reasons(name, bytes) is [reason] and reason.starts_with("{name} ")
}

// ## Zips

type Fault = checksum | longer | shorter | changed | cut | encrypted | other_method(u8)

fn with_fault(entry: Packed, fault: Fault) -> Packed {
  match fault {
    :checksum => Packed { ..entry, checksum: entry.checksum ^ 1 }
    :longer => Packed { ..entry, size: entry.size + 1 }
    :shorter => Packed { ..entry, size: entry.size - 1 }
    :changed => Packed { ..entry, data: concat([[entry.data[0] ^ 4], entry.data[1..]]) }
    :cut => Packed { ..entry, data: copy entry.data[..entry.data.size - 1] }
    :encrypted => Packed { ..entry, flags: entry.flags | 1 }
    :other_method(number) => Packed { ..entry, method: 9 + Int(number) }
  }
}

test "a zip of any form passes, unless one of its entries has a fault" (
  style: Style,
  before: List<Text>,
  text: Text,
  after: List<Text>,
  fault: Fault,
) {
  var entries =
    (before + ["{text}."] + after).map(contents => packing.pack("page", contents, style))
  expect reasons("docs.zip", packing.join(entries, style)) == []

  entries[before.size] = with_fault(entries[before.size], fault)
  expect is_refused("docs.zip", packing.join(entries, style))
}

test "an entry may be empty, or longer than one read" {
  style = Style { is_deflated: each(false, true), is_zip64: each(false, true) }
  long = packing.pack("long", List.filled_by(200_000, at => u8.wrap(at * at / 7)), style)
  expect reasons("docs.zip", packing.join([packing.pack("empty/", "", style), long], style)) == []
  expect is_refused("docs.zip", packing.join([with_fault(long, :checksum)], style))
}

test "a zip that's cut short doesn't pass for a zip that's stored inside it" {
  inner = samples.contents("inner.zip")
  outer = packing.join([packing.pack("inner.zip", inner)])
  end = (outer.find_bytes(inner) else panic("not stored")) + inner.size
  expect reasons("docs.zip", outer) == [] and is_refused("docs.zip", outer[..end])
}
