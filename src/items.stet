// News items, as the desk files them. The server never sees their text.

const max_name_size = 64

// An answer that names every paragraph still fits in a datagram.
pub const max_paragraphs = 500

// There are no capitals, so that one thing can't have two spellings.
const name_bytes = ascii_set("abcdefghijklmnopqrstuvwxyz0123456789-_.:")

// Names an item, a paragraph, a region or an outlet.
pub type Name = Text where 1 <= it.size <= max_name_size and it.bytes.all(b => name_bytes.has(b))

// The desk numbers its instructions in the order that it gives them. A revision is known by the
// number of the instruction that filed it.
pub type Number = Int where it >= 1

pub data RevisionId { item: Name, number: Number }

// A revision is saved under its key, and revisions are sorted by their keys.
pub fn RevisionId.key(self) -> (Name, Number) { (@item, @number) }

pub fn RevisionId.of_key(key: (Name, Number)) -> RevisionId {
  (item, number) = key
  RevisionId { item, number }
}

// Returns the place where an item's revisions begin, which needn't be one that was filed.
pub fn RevisionId.start_of(item: Name) -> RevisionId { RevisionId { item, number: 1 } }

// One paragraph as it stood in one revision.
pub data ParagraphId { revision: RevisionId, name: Name }

// A paragraph keeps its name from one revision to the next. Its sources are in revisions that were
// filed before its own, so nothing can draw on itself.
pub data Paragraph { name: Name, sources: List<ParagraphId> }

// A search of a history ends only because sources are older, so it checks those that it reads.
pub fn check_older(sources: [ParagraphId], citer: RevisionId) {
  claim every source in sources { source.revision.number < citer.number }

  if sources.any(source => source.revision.number >= citer.number) {
    panic("a source that isn't older is refused when it's filed")
  }
}

pub data Revision { paragraphs: List<Paragraph> }

// An item, or one of its paragraphs, in any revision.
pub data Subject { item: Name, paragraph: Name? }

pub fn Subject.covers(self, id: ParagraphId) -> Bool {
  @item == id.revision.item and (@paragraph is none or @paragraph == id.name)
}
