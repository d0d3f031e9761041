// Holds the files to the `metadata` in release.json.
import json { Json }
import ./core_metadata { python_parts, quoted, without_spaces }
import ./releases { File }

pub data Promise is Json {
  summary: Text? = none,
  requires_python: Text? = none,
  requires_dist: List<Text> = [],
}

// Returns a sentence for each field of the file that isn't as promised.
pub fn Promise.breaches(self, file: File) -> List<Text> {
  var found = List<Text>()
  summaries = file.metadata.values("summary")
  if @summary is some(summary) and summaries != [summary] {
    found.push(breach(file, "Summary", summaries, [summary]))
  }

  if @requires_python is some(range) {
    if python_parts(file.metadata.requires_python()) != python_parts(range) {
      found.push(breach(file, "Requires-Python", file.metadata.values("requires_python"), [range]))
    }
  }

  // A source bundle may leave its requirements to be worked out when it's built.
  if not @requires_dist.is_empty() and not file.is_source() {
    lines = file.metadata.values("requires_dist")
    if comparable(lines) != comparable(@requires_dist) {
      found.push(breach(file, "Requires-Dist", lines, @requires_dist))
    }
  }

  found
}

fn comparable(requirements: [Text]) -> List<Text> {
  requirements.map(line => without_spaces(line)).sorted()
}

fn breach(file: File, field: Str, values: [Text], promised: [Text]) -> Text {
  has = if values.is_empty() { "no {field}" } else { "{field} {listed(values)}" }
  "{file.name} has {has}, but release.json promises {listed(promised)}"
}

fn listed(values: [Text]) -> Text { values.map(value => quoted(value)).join(", ") }
