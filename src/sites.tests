import ./samples

// A site and an index that change together.
type World { site: Site = Site { versions: [] }, listing: List<Listed> = [] }

fn World.upload(edit self, version: Str) {
  @listing.push(samples.listed("numlib-{version}.tar.gz"))
}

fn World.yank(edit self, version: Str) {
  for edit listed in @listing {
    if listed.version == samples.version(version) { listed.is_marked = true }
  }
}

fn World.apply(edit self, version: Str, change: Change) {
  @site = @site.changed(samples.target(version), change, @listing)
}

// Takes steps such as "publish 2.1". The steps `upload` and `yank` go behind the site's back.
fn World.play(edit self, steps: [Str]) -> Text {
  for step in steps {
    (verb, some(version)) = step.cut(' ') else panic("not a step")
    if verb is "upload" | "publish" { @upload(version) }
    if verb == "publish" { @apply(version, :add("hash")) }
    if verb == "withdraw" { @apply(version, :withdraw) }
    if verb is "yank" | "withdraw" { @yank(version) }
  }

  @site.stable?.spelling else "nowhere"
}

fn stable_after(steps: [Str]) -> Text {
  var world = World {}
  world.play(steps)
}

expect stable_after(["publish 2.9", "publish 2.10"]) == "2.10"
expect stable_after(["publish 2.1", "publish 2.1.post1"]) == "2.1.post1"
expect stable_after(["publish 2.1rc1"]) == "nowhere"
expect stable_after(["publish 2.0", "publish 2.1rc1", "publish 2.2.dev0"]) == "2.0"
expect stable_after(["publish 2.1", "publish 2.0.9"]) == "2.1"
expect stable_after(["publish 2.1.2", "publish 2.1.1"]) == "2.1.2"
expect stable_after(["publish 2027.1", "publish 1!0.1"]) == "1!0.1"
expect stable_after(["upload 2.1", "publish 2.0.9"]) == "nowhere"
expect stable_after(["upload 2.1.2", "publish 2.1.1"]) == "2.1.1"
expect stable_after(["upload 2.1", "yank 2.1", "publish 2.0.9"]) == "2.0.9"
expect stable_after(["publish 2.1", "publish 2.1.1", "withdraw 2.1.1"]) == "2.1"
expect stable_after(["publish 2.1", "publish 2.1.1", "yank 2.1", "withdraw 2.1.1"]) == "2.1.1"
expect stable_after(["publish 2.0", "publish 2.1", "withdraw 2.1", "publish 2.0.1"]) == "2.1"
expect stable_after(["publish 2.1", "withdraw 2.1", "publish 2.1.1"]) == "2.1.1"
expect stable_after(["withdraw 2.1", "publish 2.1.0"]) == "nowhere"

test "while the newest series has no documentation, the link moves only within its own" {
  (steps, stable) = each(
    (["publish 2.1", "upload 2.2", "publish 2.1.2", "publish 2.1.1"], "2.1.2"),
    (["publish 2.1", "upload 2.3", "publish 2.2", "publish 2.1.1"], "2.1.1"),
    (["publish 2.1.1", "upload 2.3", "publish 2.2", "withdraw 2.1.1"], "2.1.1"),
    (["publish 2.1", "publish 2.1.1", "upload 2.2", "withdraw 2.1.1"], "2.1"),
    (["publish 2.0", "publish 2.1", "upload 2.2", "withdraw 2.1"], "2.1"),
  )
  expect stable_after(steps) == stable
}

test "what others have written is kept, and so is a link that isn't to a version" {
  before = `{"stable":"nightly","versions":[{"version":"nightly","withdrawn":false,"x":1}],"y":2}`
  var world = World { site: json.decode<Site>(before) }
  expect world.play(["publish 2.1"]) == "nightly"
  expect json.encode(world.site)
    == before.replace("}]", `},{"version":"2.1","bundle":"hash","withdrawn":false}]`)
}

test "documentation isn't added under one spelling of a version while another has its own" {
  before = `{"stable":"2.1","versions":[{"version":"2.1.0"},{"version":"2.1","bundle":"other"}]}`
  var world = World { site: json.decode<Site>(before) }
  expect world.play(["publish 2.1.0"]) == "2.1" and world.site == json.decode<Site>(before)

  world.apply("2.1.0", :replace("hash"))
  expect world.site.versions.all(entry => entry.bundle == "hash")
}

test "a link that was set to a preview moves to the release" {
  var world = World { site: json.decode<Site>(`{"stable": "2.1rc1", "versions": []}`) }
  expect world.play(["publish 2.0.9"]) == "2.1rc1"
  expect world.play(["publish 2.1"]) == "2.1"
}

test "a link that was set to a preview goes back within its series, whatever is newer" {
  var world = World { site: json.decode<Site>(`{"stable": "2.1.1rc1", "versions": []}`) }
  expect world.play(["upload 2.2", "publish 2.1"]) == "2.1"
}

type Digit = Int where 0 <= it <= 2
data Step { minor: Digit, patch: Digit, is_preview: Bool, is_withdrawal: Bool }

test "the link follows the newest good release, unless that's in an older series" (
  steps: List<Step>,
) {
  var world = World {}, good = List<(Int, Int)>(), withdrawn = Set<Text>()
  var expected: (Int, Int)? = none
  for step in steps {
    version = "1.{step.minor}.{step.patch}{if step.is_preview { "rc1" } else { "" }}"
    if step.is_withdrawal { withdrawn.add(version) }
    if not step.is_preview { good.push((step.minor, step.patch)) }
    good.retain(((minor, patch)) => not withdrawn.has("1.{minor}.{patch}"))
    if good.max() is some(newest) and newest.0 >= (expected else newest).0 { expected = newest }

    verb = if step.is_withdrawal { "withdraw" } else { "publish" }
    expect world.play(["{verb} {version}"])
      == (expected.map(((minor, patch)) => "1.{minor}.{patch}") else "nowhere")
  }
}

type Verb = publish | withdraw | upload | yank
data Move { verb: Verb, minor: Digit, patch: Digit }
type Moves = List<Move> where it.size <= 40  // There are only 36 different moves.

test "the link keeps to NOTES.md while the index changes behind the site's back" (moves: Moves) {
  var world = World {}, link: (Int, Int)? = none
  var uploaded = Set<(Int, Int)>(), documented = Set<(Int, Int)>(), withdrawn = Set<(Int, Int)>()
  for move in moves {
    release = (Int(move.minor), Int(move.patch))
    if move.verb is :publish | :upload { uploaded.add(release) }
    if move.verb is :publish { documented.add(release) }
    if move.verb is :withdraw or (move.verb is :yank and uploaded.has(release)) {
      withdrawn.add(release)
    }

    good = uploaded.difference(withdrawn).keys()
    places = good.filter(other => documented.has(other))
    best = places.filter(other => other.0 == good.max()?.0).max()
      else places.filter(other => other.0 == link?.0).max()
    if move.verb is :publish | :withdraw and best is some(newest) {
      current = link else newest
      if newest >= current or (newest.0 == current.0 and withdrawn.has(current)) { link = newest }
    }

    expect world.play(["{move.verb.name} 1.{move.minor}.{move.patch}"])
      == (link.map(((minor, patch)) => "1.{minor}.{patch}") else "nowhere")
  }
}
