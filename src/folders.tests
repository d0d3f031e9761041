import gzip
import system { FakeDisk }
import ./packing { Format, Packed, Style }
import ./samples { source, windows }

with Fs, Disk, FileInfo = FakeDisk.new()

const source_zip = "numlib-2.1.0.zip"

// Says why a folder isn't ready, when these bytes are its docs.zip, its source bundle or its only
// wheel.
fn reasons(name: Str, bytes: [u8]) -> List<Text> {
  wheel = if name.ends_with(".whl") { name } else { windows }
  bundle = if name == source_zip { source_zip } else { source }
  :build(platforms) = samples.file(wheel).says.kind else panic("not a wheel")
  manifest = json.object().put("project", "numlib").put("version", "2.1.0")
  Fs.files.clear()
  Fs.files["new/release.json"] = manifest.put("platforms", ["{platforms[0]}"]).finish().into_bytes()
  for each_name in [wheel, bundle, "docs.zip"] {
    path = if each_name == "docs.zip" { "new/docs.zip" } else { "new/dist/{each_name}" }
    Fs.files[path] = if each_name == name { copy bytes } else { samples.contents(each_name) }
  }

  folder_reasons()
}

fn folder_reasons() -> List<Text> {
  _ = read("new") catch stop { return stop.reasons }
  []
}

fn docs_reasons() -> List<Text> {
  _ = read_without_dist("new") catch stop { return stop.reasons }
  []
}

fn is_refused(name: Str, bytes: [u8]) -> Bool {
  reasons(name, bytes) is [reason] and reason.starts_with("{name} ")
}

// ## Zips

type Fault = checksum | longer | shorter | changed | cut | encrypted | other_method(u8)

fn with_fault(entry: Packed, fault: Fault) -> Packed {
  match fault {
    :checksum => Packed { ..entry, checksum: entry.checksum ^ 1 }
    :longer => Packed { ..entry, size: entry.size + 1 }
    :shorter => Packed { ..entry, size: entry.size - 1 }
    :changed => Packed { ..entry, data: concat([[entry.data[0] ^ 4], entry.data[1..]]) }
    :cut => Packed { ..entry, data: copy entry.data[..entry.data.size - 1] }
    :encrypted => Packed { ..entry, flags: entry.flags | 1 }
    :other_method(number) => Packed { ..entry, method: 9 + Int(number) }
  }
}

test "a zip of any form passes, unless one of its entries has a fault" (
  style: Style,
  before: List<Text>,
  text: Text,
  after: List<Text>,
  fault: Fault,
) {
  var entries =
    (before + ["{text}."] + after).map(contents => packing.pack("page", contents, style))
  expect reasons("docs.zip", packing.join(entries, style)) == []

  entries[before.size] = with_fault(entries[before.size], fault)
  expect is_refused("docs.zip", packing.join(entries, style))
}

test "an entry may be empty, or longer than one read" {
  style = Style { is_deflated: each(false, true), is_zip64: each(false, true) }
  long = packing.pack("long", List.filled_by(200_000, at => u8.wrap(at * at / 7)), style)
  expect reasons("docs.zip", packing.join([packing.pack("empty/", "", style), long], style)) == []
  expect is_refused("docs.zip", packing.join([with_fault(long, :checksum)], style))
}

test "a zip that's cut short doesn't pass for a zip that's stored inside it" {
  inner = samples.contents("inner.zip")
  outer = packing.join([packing.pack("inner.zip", inner)])
  end = (outer.find_bytes(inner) else panic("not stored")) + inner.size
  expect reasons("docs.zip", outer) == [] and is_refused("docs.zip", outer[..end])
}

// ## Wheels

const windows_tag = "Tag: cp313-cp313-win_amd64\n"

// Each has a path in a wheel, the .dist-info folder that it makes at the top, and whether it's a
// WHEEL file for numlib 2.1.0.
const paths: List<(Text, Text?, Bool)> = [
  ("numlib-2.1.0.dist-info/WHEEL", "numlib-2.1.0", true),
  ("numlib-2.1.0.dist-info/", "numlib-2.1.0", false),
  ("numlib-2.1.0.dist-info/licenses/WHEEL", "numlib-2.1.0", false),
  ("NumLib-2.1.dist-info/WHEEL", "NumLib-2.1", true),
  ("numlib-2.0.0.dist-info/WHEEL", "numlib-2.0.0", false),
  ("numlib-2.1.0-1.dist-info/WHEEL", "numlib-2.1.0-1", false),
  ("num_lib-2.1.0.dist-info/WHEEL", "num_lib-2.1.0", false),
  ("numlib.dist-info/WHEEL", "numlib", false),
  ("numlib/_vendor/blas-1.0.dist-info/WHEEL", none, false),
  ("numlib/numlib-2.1.0.dist-info/WHEEL", none, false),
  ("numlib-2.1.0.data/WHEEL", none, false),
  ("WHEEL", none, false),
]

test "a wheel needs one .dist-info folder at its top, which is its release's and has one WHEEL file" {
  chosen = [each(paths), each(paths)].first_items(each(1, 2))
  folders = Set.of(chosen.filter_map(path => path.1)).keys()
  wheel = packing.zip(
    chosen.map(path => (path.0, windows_tag))
      + folders.map(folder => ("{folder}.dist-info/METADATA", samples.metadata(windows)))
  )
  is_right = folders.size == 1 and chosen.count(path => path.2) == 1
  expect if is_right { reasons(windows, wheel) == [] } else { is_refused(windows, wheel) }
}

// Each has a way to write some systems, and which ones those are.
const systems: List<(Text, List<Text>)> = [
  ("win_amd64", ["windows"]),
  ("WIN_AMD64", ["windows"]),
  ("win32", ["old windows"]),
  ("win32.win_amd64", ["old windows", "windows"]),
  ("manylinux_2_17_x86_64", ["linux"]),
  ("manylinux2014_x86_64", ["linux"]),
  ("manylinux1_x86_64.manylinux2014_x86_64", ["old linux", "linux"]),
  ("any", ["any"]),
]

const pythons: List<Text> = ["cp313", "cp31", "cp313.cp31"]

data Tag { python: u8, system: u8 }

fn Tag.spelling(self) -> Text { "{pythons[@python % 3]}-abi3-{systems[@system % 8].0}" }

fn Tag.meaning(self) -> List<Text> {
  pythons[@python % 3].split('.')
    .list()
    .flat_map(python => { systems[@system % 8].1.map(system => "{python} on {system}") })
}

test "a wheel passes only if its Tag lines cover every platform in its name" (
  named: Tag,
  tags: List<Tag>,
  style: Style,
  is_from_windows: Bool,
) {
  name = "numlib-2.1.0-{named.spelling()}.whl"
  lines = ["Wheel-Version: 1.0", "Old-Tag: {named.spelling()}", "Tag: garbled"]
    + tags.map(tag => "Tag: {tag.spelling()}")
  text = lines.join(if is_from_windows { "\r\n" } else { "\n" })
  vendored = ("numlib/blas-1.0.dist-info/WHEEL", "Tag: {named.spelling()}")
  described = ("numlib-2.1.0.dist-info/METADATA", samples.metadata(name))
  wheel = packing.zip([vendored, described, ("numlib-2.1.0.dist-info/WHEEL", text)], style)

  covered = tags.flat_map(tag => tag.meaning())
  is_right = named.meaning().all(platform => covered.has(platform))
  expect if is_right { reasons(name, wheel) == [] } else { is_refused(name, wheel) }
}

test "a wheel may spell its release and its platforms in other ways than its name does" {
  folder = each("NumLib-2.1", "numlib-v2.1.0.0", "NUMLIB-0!2.01")
  text = each(
    "Tag: cp313-cp313-manylinux1_x86_64.manylinux2014_x86_64\n\n\n",
    "Wheel-Version: 1.0\r\nTag: cp313-cp313-manylinux_2_17_x86_64\r\n\n\n",
    "Generator: é\nTag:cp313-cp313-manylinux_2_17_x86_64 ",
  )
  wheel = packing.zip([
    ("numlib/_vendor/blas-1.0.dist-info/WHEEL", "Tag: py3-none-any\n"),
    ("{folder}.dist-info/METADATA", samples.metadata("NumLib-2.1.zip")),
    ("{folder}.dist-info/WHEEL", text),
  ])
  expect reasons("numlib-2.1.0-cp313-cp313-manylinux_2_17_x86_64.whl", wheel) == []
}

// ## Finding the metadata

// Each has a path in a source bundle, and whether that's a PKG-INFO that counts.
const source_paths: List<(Text, Bool)> = [
  ("numlib-2.1.0/PKG-INFO", true),
  ("./numlib-2.1.0//PKG-INFO", true),
  ("numlib-2.1.0/src/../PKG-INFO", true),
  ("{"long".repeat(30)}/PKG-INFO", true),
  ("numlib-2.1.0/numlib.egg-info/PKG-INFO", false),
  ("numlib-2.1.0/{"a".repeat(78)}/PKG-INFO", false),
  ("{"a".repeat(91)}/PKG-INFO.old", false),  // its first 100 bytes would count
  ("numlib-2.1.0/PKG-INFO/", false),
  ("numlib-2.1.0/pkg-info", false),
  ("./PKG-INFO", false),
  ("../PKG-INFO", false),
]

test "a source bundle needs exactly one PKG-INFO directly inside its top folder" {
  chosen = [each(source_paths), each(source_paths)].first_items(each(1, 2))
  files = chosen.map(((path, counts)) => (path, if counts { samples.metadata(source) } else { "" }))
  expected: List<Text> = match chosen.count(path => path.1) {
    0 => ["has no PKG-INFO in its top folder"]
    1 => []
    else => ["has more than one PKG-INFO in its top folder"]
  }

  expect reasons(source_zip, packing.zip(files)) == expected.map(text => "{source_zip} {text}")
  for format in [Format.ustar, Format.gnu, Format.pax] {
    bundle = gzip.compress(packing.tar(files, format))
    expect reasons(source, bundle) == expected.map(text => "{source} {text}")
  }
}

test "a PKG-INFO that's a link is refused, alone or beside a file" {
  link = packing.tar_entry("numlib/PKG-INFO", "12".bytes[each(0, 1)], "")
  file = packing.tar_file("numlib/PKG-INFO", samples.metadata(source))
  expect is_refused(source, gzip.compress(each(link, link + file, file + link)))
}

test "a wheel needs exactly one METADATA in its .dist-info folder" {
  count = each(0..3)
  paths_inside = List.filled(count, "numlib-2.1.0.dist-info/METADATA")
    + ["METADATA", "numlib/blas-1.0.dist-info/METADATA", "numlib-2.1.0.dist-info/a/METADATA"]
  wheel = packing.zip(
    [("numlib-2.1.0.dist-info/WHEEL", windows_tag)]
      + paths_inside.map(path => (path, samples.metadata(windows)))
  )
  expect if count == 1 { reasons(windows, wheel) == [] } else { is_refused(windows, wheel) }
}

test "metadata may take 10 MB, and no more" {
  set_time_limit(120s)
  name = each(windows, source, source_zip)
  text = "{samples.metadata(name)}\n".pad_end(10_000_000, 'a')
  expect reasons(name, samples.saying(name, text)) == []
  expect reasons(name, samples.saying(name, text + "a")) is [reason]
    and reason.starts_with(name)
    and reason.ends_with("larger than 10 MB")
}

test "metadata has to be UTF-8, even in its description" {
  latin1 = concat([samples.metadata(source), "\n", [0xe9]])
  (name, bytes) = each(
    (source, gzip.compress(packing.tar_file("numlib/PKG-INFO", latin1))),
    (source_zip, packing.join([packing.pack("numlib/PKG-INFO", latin1)])),
  )
  expect reasons(name, bytes) == ["{name} has a PKG-INFO in its top folder that isn't UTF-8"]
}

// ## Without dist/

test "release.json and docs.zip get the same answer without dist/ as with a good one" {
  good = `{"project": "NumLib", "version": "2.1", "platforms": ["cp313-cp313-win_amd64"]}`
  manifest: Text? = each(
    good,
    good.replace("NumLib", "a b"),
    good.replace("2.1", "2.1.0+local"),
    good.replace("cp313-cp313-win_amd64", "windows"),
    good.replace("]", `], "platfroms": []`),
    good.replace("]", `], "metadata": {"summary": 1}`),
    good.replace("]", `], "metadata": {"license": "MIT"}`),
    "",
    none,
  )
  whole = samples.contents("docs.zip")
  docs: List<u8>? = each(whole, whole.replace("edition", "editiom"), copy whole[..20], none)
  if manifest is some(text) { Fs.files["new/release.json"] = copy text.bytes }
  if docs is some(bytes) { Fs.files["new/docs.zip"] = bytes }
  without_dist = docs_reasons()
  expect without_dist.is_empty() == (manifest == good and docs == whole)

  for name in [windows, source] { Fs.files["new/dist/{name}"] = samples.contents(name) }
  expect without_dist == folder_reasons()
}

test "a promise of no platform is refused without dist/, along with a bad docs.zip" {
  Fs.files["new/release.json"] = concat([`{"project": "a", "version": "1", "platforms": []}`])
  Fs.files["new/docs.zip"] = samples.contents("docs.zip")
  expect docs_reasons() == ["no platform is promised"]

  Fs.files["new/docs.zip"] = []
  expect docs_reasons() == ["no platform is promised", "docs.zip isn't an archive, or is cut short"]
}
