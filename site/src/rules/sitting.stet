// One sitting on the date sheet: when it is, and who writes which paper at it.
import json { Json }
import time
import unicode
import ./class { Class }
import ./place { ClassId }
import ./student { Student }

pub type SittingId = Int
pub type PaperId = Int

// A question paper. Its id only means something within its own sitting.
pub data Paper is Json { key id: PaperId, name: Text }

// `given` has the paper of each class that's given one whole, and `named` has that of each roll
// number that's named, so neither can have two. Papers are kept in the order that they were added.
pub type Sitting {
  pub readonly id: SittingId,
  pub date: time.Date? = none,
  pub hours: Text = "",
  pub readonly papers: Map<PaperId, Paper> = Map(),
  pub readonly given: Map<ClassId, PaperId> = Map(),
  pub readonly named: Map<Text, PaperId> = Map(),
}
  claim every id, paper in @papers { paper.id == id }
  claim every _, id in @given { @papers.has(id) }
  claim every _, id in @named { @papers.has(id) }

pub Sitting is Json

pub fn Sitting.new(id: SittingId, date: time.Date?, hours: Str) -> Sitting {
  Sitting { id, date, hours }
}

// A sitting at which each class writes a paper of its own name.
pub fn Sitting.for_each_class(
  id: SittingId,
  date: time.Date?,
  hours: Str,
  classes: Map<ClassId, Class>,
) -> Sitting {
  claim (result.id, result.date, result.hours) == (id, date, hours) and result.named.is_empty()
  claim every own, _ in result.given { classes.has(own) }
  claim every own, class in classes {
    result.given.get(own) == own and result.papers.get(own)?.name == class.name
  }

  var sitting = Sitting(id, date, hours)
  for own, class in classes {
    sitting.papers[own] = Paper { id: own, name: class.name }
    sitting.given[own] = own
  }

  sitting
}

// A named student writes that paper in place of their class's. Anyone with neither has none.
pub fn Sitting.paper_of(self, student: Student) -> PaperId? {
  claim if @named.has(student.roll) {
    result == @named.get(student.roll)
  } else {
    result == @given.get(student.class)
  }

  claim if result is some(id) { @papers.has(id) }

  @named.get(student.roll) else @given.get(student.class)
}

// The classes that are given the paper whole, or have a student named on it.
pub fn Sitting.classes_on(self, id: PaperId, students: Map<Text, Student>) -> Set<ClassId> {
  claim every class: ClassId { result.has(class) == @involves(id, class, students) }

  Set.of(@classes_given(id) + @rolls_named(id).filter_map(roll => students.get(roll)?.class))
}

// The classes of each paper that has more than one.
pub fn Sitting.sharers(self, students: Map<Text, Student>) -> List<List<ClassId>> {
  claim every a: ClassId {
    every b: ClassId {
      a == b or result.any(group => group.has(a) and group.has(b)) == @is_shared_by(a, b, students)
    }
  }

  @papers.keys().map(id => @classes_on(id, students).keys()).filter(group => group.size > 1)
}

pub spec fn Sitting.is_shared_by(
  self,
  a: ClassId,
  b: ClassId,
  students: Map<Text, Student>,
) -> Bool {
  any id, _ in @papers { @involves(id, a, students) and @involves(id, b, students) }
}

pub spec fn Sitting.involves(
  self,
  id: PaperId,
  class: ClassId,
  students: Map<Text, Student>,
) -> Bool {
  @given.get(class) == id
    or any roll, paper in @named { paper == id and students.get(roll)?.class == class }
}

pub fn Sitting.classes_given(self, id: PaperId) -> List<ClassId> {
  @given.keys().filter(class => @given.get(class) == id)
}

pub fn Sitting.rolls_named(self, id: PaperId) -> List<Text> {
  @named.keys().filter(roll => @named.get(roll) == id)
}

// A paper as the teacher enters it.
pub data Draft { name: Text, classes: List<ClassId> = [], rolls: List<Text> = [] }

// `paper` is the name of the one that's in the way.
pub type Objection =
  | no_sitting
  | no_name
  | no_class
  | not_enrolled(rolls: List<Text>)
  | name_taken(paper: Text)
  | class_taken(ClassId, paper: Text)
  | rolls_taken(List<Text>, paper: Text)

// Whether the draft has the name, a class or a roll number of a paper other than `id`.
pub spec fn Sitting.is_in_the_way(self, id: PaperId, draft: Draft) -> Bool {
  (any other, paper in @papers {
    other != id and unicode.name_key(paper.name) == unicode.name_key(draft.name)
  })
    or (any class in draft.classes { @given.has(class) and @given.get(class) != id })
    or any roll in draft.rolls { @named.has(roll) and @named.get(roll) != id }
}

// The paper is just as drafted, and every other one is as it was.
pub spec fn is_put(before: Sitting, after: Sitting, id: PaperId, draft: Draft) -> Bool {
  (after.id, after.date, after.hours) == (before.id, before.date, before.hours)
    and after.papers.get(id)?.name == draft.name
    and (every other: PaperId {
      other == id or after.papers.get(other) == before.papers.get(other)
    })
    and (every class: ClassId {
      after.given.get(class) == paper_after(before.given.get(class), id, draft.classes.has(class))
    })
    and every roll: Text {
      after.named.get(roll) == paper_after(before.named.get(roll), id, draft.rolls.has(roll))
    }
}

spec fn paper_after(had: PaperId?, id: PaperId, is_listed: Bool) -> PaperId? {
  if is_listed { id } else if had == id { none } else { had }
}

pub fn Sitting.unused_paper_id(self) -> PaperId {
  claim not @papers.has(result)

  (@papers.keys().max() else 0) + 1
}

// Adds the paper, or replaces the one that has this id.
pub fn Sitting.put_paper(edit self, id: PaperId, draft: Draft) {
  claim fails == (old self).is_in_the_way(id, draft)
  claim if fails { identical(self, old self) } else { is_put(old self, self, id, draft) }

  @check_clear(id, draft)
  @papers[id] = Paper { id, name: draft.name }
  @given = reassigned(@given, id, draft.classes)
  @named = reassigned(@named, id, draft.rolls)
}

fn Sitting.check_clear(self, id: PaperId, draft: Draft) {
  claim fails == @is_in_the_way(id, draft)

  others = @papers.values().filter(paper => paper.id != id)
  name = unicode.name_key(draft.name)
  if others.first_where(paper => unicode.name_key(paper.name) == name) is some(paper) {
    fail Objection.name_taken(paper.name)
  }

  for at, paper in others {
    invariant every done in others[..at] {
      draft.classes.all(class => @given.get(class) != done.id)
        and draft.rolls.all(roll => @named.get(roll) != done.id)
    }

    if draft.classes.first_where(class => @given.get(class) == paper.id) is some(class) {
      fail Objection.class_taken(class, paper.name)
    }

    rolls = draft.rolls.filter(roll => @named.get(roll) == paper.id)
    if not rolls.is_empty() { fail Objection.rolls_taken(rolls, paper.name) }
  }

  prove every other, paper in @papers { other == id or others.has(paper) }
}

// Gives the paper to just these classes, or these roll numbers.
fn reassigned<K: Key + Copy>(
  take papers: Map<K, PaperId>,
  id: PaperId,
  keys: [K],
) -> Map<K, PaperId> {
  claim every key: K {
    result.get(key) == paper_after(papers.get(key), id, keys.has(key))
  }

  papers.retain((_, paper) => paper != id)
  for key in keys { papers[key] = id }
  papers
}

pub fn Sitting.remove_paper(edit self, id: PaperId) {
  @given.retain((_, paper) => paper != id)
  @named.retain((_, paper) => paper != id)
  @papers.retain((other, _) => other != id)
}

// `left` has the students who remain in the exam.
pub fn Sitting.drop_class(edit self, class: ClassId, left: Map<Text, Student>) {
  claim @id == old @id
  claim every other, _ in @given { other != class and (old @given).has(other) }
  claim every roll, _ in @named { left.has(roll) }

  _ = @given.swap_remove(class)
  @named.retain((roll, _) => left.has(roll))
}

pub fn Sitting.drop_roll(edit self, roll: Str) { _ = @named.swap_remove(roll) }

pub fn Sitting.change_roll(edit self, from: Str, to: Str) {
  paper = @named.swap_remove(from) else return
  @named[to] = paper
}
