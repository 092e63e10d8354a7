// Finds the instructions that name something which isn't on file, and so may be misspelt. That's a
// ruling's subject, or the ruling that a CANCEL takes back.
import ./items { Name, Number, Revision, Subject }
import ./state { Instruction, State }

// As in a Subject, a `paragraph` that's none stands for the whole item.
spec fn includes(revision: Revision, paragraph: Name?) -> Bool {
  paragraph is none or any each in revision.paragraphs { each.name == paragraph }
}

// An item is on file if it has any revision, and a paragraph if any revision of its item has it.
pub spec fn is_on_file(state: State, subject: Subject) -> Bool {
  any number: Number {
    state.revisions.row((subject.item, number)) is some(revision)
      and includes(revision, subject.paragraph)
  }
}

pub spec fn is_unfiled(state: State, instruction: Instruction) -> Bool {
  match instruction.order {
    :file(_) => false
    :rule(ruling) =>
      not is_on_file(state, Subject { item: instruction.item, paragraph: ruling.paragraph })
    :cancel(number) => state.rulings.row((instruction.item, number)) is none
  }
}

// Whether the subject is on file.
pub fn has(state: State, subject: Subject) -> Bool {
  claim result == is_on_file(state, subject)

  not not_on_file(state, subject.item, Set.of([subject.paragraph])).has(subject.paragraph)
}

// Returns the positions of the instructions that name something which isn't on file.
pub fn find(state: State, instructions: [Instruction]) -> List<Size> {
  claim every index in result {
    index < instructions.size and is_unfiled(state, instructions[index])
  }

  claim every index, instruction in instructions {
    if is_unfiled(state, instruction) { result.has(index) }
  }

  claim every i in 1..result.size { result[i - 1] < result[i] }

  // An item's history may be long, so it's read once, however many rulings name it.
  var named = Map<Name, Set<Name?>>()
  for done, instruction in instructions {
    invariant every earlier in instructions[..done] {
      if earlier.order is :rule(ruling) {
        named.get(earlier.item) is some(paragraphs) and paragraphs.has(ruling.paragraph)
      }
    }

    :rule(ruling) = instruction.order else continue
    named.get_or_insert(instruction.item, Set()).add(ruling.paragraph)
  }

  var absent = Map<Name, Set<Name?>>()
  for item, paragraphs in named {
    invariant every done, unseen in absent {
      named.get(done) is some(sought) and every paragraph: Name? {
        unseen.has(paragraph)
          == (sought.has(paragraph) and not is_on_file(state, Subject { item: done, paragraph }))
      }
    }

    absent[item] = not_on_file(state, item, paragraphs)
  }

  var found = List<Size>()
  for index, instruction in instructions {
    invariant every at in found { at < index and is_unfiled(state, instructions[at]) }
    invariant every at in 0..index {
      if is_unfiled(state, instructions[at]) { found.has(at) }
    }

    is_absent = match instruction.order {
      :file(_) => false
      :rule(ruling) => absent[instruction.item].has(ruling.paragraph)
      :cancel(number) => not state.rulings.has((instruction.item, number))
    }

    if is_absent { found.push(index) }
  }

  found
}

// Returns those of the item's paragraphs that aren't on file, where none stands for the item
// itself. Most rulings are about the latest revision, so this begins there and stops as soon as it
// can.
fn not_on_file(state: State, item: Name, paragraphs: Set<Name?>) -> Set<Name?> {
  claim every paragraph: Name? {
    result.has(paragraph)
      == (paragraphs.has(paragraph) and not is_on_file(state, Subject { item, paragraph }))
  }

  var unseen = copy paragraphs
  for row in state.revisions.all().under(item).reversed() {
    invariant every paragraph: Name? {
      if unseen.has(paragraph) {
        paragraphs.has(paragraph)
      } else {
        not paragraphs.has(paragraph) or is_on_file(state, Subject { item, paragraph })
      }
    }

    invariant every number: Number, paragraph: Name? {
      if state.revisions.row((item, number)) is some(revision)
          and unseen.has(paragraph)
          and includes(revision, paragraph) {
        _rest.rows_left().has((item, number))
      }
    }

    remove_included(edit unseen, row.value())
    if unseen.is_empty() { break }
  }

  unseen
}

fn remove_included(edit paragraphs: Set<Name?>, revision: Revision) {
  claim every paragraph: Name? {
    paragraphs.has(paragraph)
      == ((old paragraphs).has(paragraph) and not includes(revision, paragraph))
  }

  paragraphs.swap_remove(none)
  for each in revision.paragraphs { paragraphs.swap_remove(each.name) }
}
