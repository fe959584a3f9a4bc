// Who has to sit apart: classmates, and classes that share a paper.
import ./place { ClassId, NeighborRule }

// `groups` has the classes of each paper that more than one of them writes.
pub data Spacing { rule: NeighborRule = NeighborRule {}, groups: List<List<ClassId>> = [] }

pub fn Spacing.keeps_apart(self, a: ClassId, b: ClassId) -> Bool {
  a == b or @groups.any(group => group.has(a) and group.has(b))
}

// The same classes often share a paper at many sittings, and once is enough to look through.
pub fn Spacing.add(edit self, groups: [List<ClassId>]) {
  claim @rule == old @rule
  claim every a: ClassId {
    every b: ClassId {
      @keeps_apart(a, b)
        == ((old self).keeps_apart(a, b) or groups.any(group => group.has(a) and group.has(b)))
    }
  }

  unknown = groups.filter(group => not @groups.has(group))
  @groups.append(unknown)
}
