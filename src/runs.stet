// The record of what publishers have run.
import ./items { Name, Number, RevisionId }
import ./rulings { Audience }

// A run is known by its revision, region and outlet.
pub data RunId { revision: RevisionId, audience: Audience }

// Runs are kept in the order that the desk is given them.
pub type RunKey = (Name, Number, Name, Name)

pub fn RunId.key(self) -> RunKey {
  (@revision.item, @revision.number, @audience.region, @audience.outlet)
}

pub fn RunId.of_key(key: RunKey) -> RunId {
  (item, number, region, outlet) = key
  RunId { revision: RevisionId { item, number }, audience: Audience { region, outlet } }
}

// Which of a revision's paragraphs ran. Most runs are whole, so it names the exceptions: those that
// the first RUN left out, and those of them that a later one added. It only ever grows, since the
// store would let a row that shrinks use the reserve, which is the desk's.
pub data Run { left_out: Set<Name>, added: Set<Name> = Set() }

pub fn Run.includes(self, paragraph: Name) -> Bool {
  not @left_out.has(paragraph) or @added.has(paragraph)
}

// Returns the paragraphs that another RUN would add, if it left out `without`.
pub fn Run.additions(self, without: Set<Name>) -> Set<Name> {
  claim every name: Name {
    result.has(name) == (not @includes(name) and not without.has(name))
  }

  @left_out.difference(@added).difference(without)
}
