import ./rules/entries { Span }
import ./rules/reading { Clash }

const step = Span { start: 0, end: 9 }

// Two revisions of a first version, and one more that follows the first of those.
table Version | parent: Str | text: Str {
  first       | ""          | "One step."
  second      | "first"     | "Two steps."
  rival       | "first"     | "No steps."
  third       | "second"    | "Three steps."
}

fn lineage(version: Version) -> List<Version> {
  if Version.from_name(version.parent) is some(parent) {
    lineage(parent) + [version]
  } else {
    [version]
  }
}

fn blank(version: Version) -> Reading {
  Reading { draft: "One step.", revisions: lineage(version)[1..].map(it => Text(it.text)) }
}

fn work_on(version: Version, id: Int) -> Entry {
  at = Moment.from_ms(0)
  Entry {
    id: "{id}",
    turn: 1,
    by: "Ann",
    at,
    passage: step,
    act: :uncheck,
    version: lineage(version).size,
  }
}

fn Family.take_in(edit self, version: Version, file: Reading) {
  shares = @shares_of(file)
  if @key_of(file) is none { @kept[version.name] = @filled_in(file) }
  for key, entries in shares { @kept[key].entries.extend(entries) }
}

fn Family.ids(self, key: Str) -> List<Text> {
  @reading(key).entries.map(entry => entry.id).sorted()
}

type Files = List<Version> where it.size <= 8

test "in whatever order files come, a version has just the work on it and on those before it" (
  files: Files,
) {
  // Each file has one entry for each version in it.
  made = List.filled_by(files.size, i => {
    lineage(files[i]).map(version => (version, work_on(version, i * 4 + Int(version))))
  })

  var family = Family { kept: Map() }
  for i, version in files {
    family.take_in(version, Reading { ..blank(version), entries: made[i].map(it => it.1) })
  }

  expect Set.of(family.kept.keys()) == Set.of(files.map(version => Text(version.name)))
  for version in files {
    reaching = made.flat_map(work => work).filter(it => lineage(version).has(it.0))
    expect family.ids(version.name) == reaching.map(it => it.1.id).sorted()
  }
}

fn all_four() -> Family {
  var family = Family { kept: Map.of(Version.all, version => (Text(version.name), blank(version))) }
  for version in Version.all {
    family.kept[version.name].entries.push(work_on(version, Int(version)))
  }

  family
}

test "removing a version leaves the others as they are" {
  var family = all_four()
  removed = each(Version.all).name
  for key, entries in family.bequests(removed) { family.kept[key].entries.extend(entries) }
  _ = family.kept.swap_remove(removed)
  for key, _ in family.kept { expect family.ids(key) == all_four().ids(key) }
}

expect Version.all.map(version => all_four().ids(version.name).join(" "))
  == ["0", "0 1", "0 2", "0 1 3"]

expect Version.all.map(version => all_four().latest_from(version.name))
  == ["third", "third", "rival", "third"]

test "a file that clashes with a later version is refused" {
  file = Reading { ..blank(:first), entries: [work_on(:first, Int(Version.third))] }
  expect all_four().shares_of(file) fails Clash {}
}
