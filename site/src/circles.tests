// Three members who work apart and swap files, for the tests to share.
import ./circle_file
import ./family { Family }
import ./rules/entries { Entry }
import ./rules/reading { Reading }

pub type Member = ann | bo | cy

// Who sends to whom, so that everyone ends up with everything.
pub const last_swaps: List<(Member, Member)> = [(:ann, :bo), (:bo, :cy), (:cy, :ann), (:cy, :bo)]

// Each member's shelf has the versions under their numbers.
pub type Circle { shelves: List<Family> }

// Everyone starts with each version of `latest`.
pub fn Circle.of(latest: Reading) -> Circle {
  var kept = Map<Text, Reading>()
  for version in 1..=latest.version() { kept["{version}"] = latest.up_to(version) }
  Circle { shelves: List.filled(Member.all.size, Family { kept }) }
}

pub fn Circle.reading(self, member: Member, version: Int = 1) -> Reading {
  @shelves[Int(member)].reading("{version}")
}

// The work that the member has on the versions after this one.
pub fn Circle.work_after(self, member: Member, version: Int) -> List<Entry> {
  shelf = @shelves[Int(member)]
  shelf.later_than("{version}").flat_map(key => shelf.kept[key].entries)
}

pub fn Circle.save(edit self, member: Member, take changed: Reading) {
  key = "{changed.version()}"
  @shelves[Int(member)].kept[key] = changed
}

pub fn Circle.send(edit self, from: Member, to: Member, version: Int = 1) {
  file = circle_file.read(circle_file.write(@reading(from, version: version)))
    else panic("the file was refused")
  for key, entries in @shelves[Int(to)].shares_of(file) {
    @shelves[Int(to)].kept[key].entries.extend(entries)
  }
}
