// Who has to sit apart: classmates, and classes that share a paper.
import ./place { ClassId, NeighborRule }

// `groups` has the classes of each paper that more than one of them writes.
pub data Spacing { rule: NeighborRule = NeighborRule {}, groups: List<List<ClassId>> = [] }

pub fn Spacing.keeps_apart(self, a: ClassId, b: ClassId) -> Bool {
  a == b or @groups.any(group => group.has(a) and group.has(b))
}
