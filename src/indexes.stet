// Tables that find instructions without a search through all the others. The store has indexes of
// its own, but on disk a proof can't know that they miss nothing.
part of state

// How far an index has got through the rows that were saved before it existed. Until it's finished,
// answers are worked out without it.
pub type Progress = not_begun | through((Name, Number)) | finished

// A change that builds an index handles about this many rows.
pub const batch_size = 5_000

fn Progress.last(self) -> (Name, Number)? {
  if self is :through(key) { key } else { none }
}

spec fn Progress.covers(self, key: (Name, Number)) -> Bool {
  match self {
    :not_begun => false
    :through(last) => key <= last
    :finished => true
  }
}

// Whether the indexes agree with the instructions, as far as they've got. Many claims begin
// `if state.indexes_agree()`. That excuses no real state, since it's true at first, by the proof
// below, and every save keeps it true, by State's rules.
pub spec fn State.indexes_agree(self) -> Bool {
  opaque

  @has_rulings_by_outlet() and @has_citations()
}

// A new store starts out that way, and so does one that was saved before there were indexes.
pub proof fn indexes_agree_at_first(saved: State) {
  claim State {
    revisions: saved.revisions,
    rulings: saved.rulings,
    runs: saved.runs,
    cancellations: saved.cancellations,
  }.indexes_agree()
}

pub spec fn State.has_same_record(self, other: State) -> Bool {
  identical(@revisions, other.revisions)
    and identical(@rulings, other.rulings)
    and identical(@cancellations, other.cancellations)
    and identical(@runs, other.runs)
}

pub fn State.is_indexed(self) -> Bool {
  @rulings_indexed is :finished and @revisions_indexed is :finished
}

// Indexes about `count` more of the older rows.
pub fn State.index_more(edit self, count: Size) {
  require count > 0
  claim @has_same_record(old self)
  claim if (old self).indexes_agree() { @indexes_agree() }

  if @rulings_indexed is not :finished {
    @index_rulings(count)
  } else if @revisions_indexed is not :finished {
    @index_revisions(count)
  }
}

// ## Rulings by outlet

const every_outlet = "*"
const few = 3

fn outlet_key(key: (Name, Number), ruling: Ruling) -> (Name, Text, Number) {
  (key.0, if ruling.outlet is some(outlet) { outlet } else { every_outlet }, key.1)
}

spec fn State.has_rulings_by_outlet(self) -> Bool {
  (every key: (Name, Text, Number) {
    if @rulings_by_outlet.row(key) is some(ruling) { @rulings.row((key.0, key.2)) == ruling }
  })
    and every key: (Name, Number) {
      if @rulings.row(key) is some(ruling) and @rulings_indexed.covers(key) {
        @rulings_by_outlet.row(outlet_key(key, ruling)) == ruling
      }
    }
}

fn State.index_rulings(edit self, count: Size) {
  proved require @rulings_indexed is not :finished
  claim @has_same_record(old self)
  claim if (old self).indexes_agree() { @indexes_agree() }

  var done = 0
  for row in @rulings.all().after(@rulings_indexed.last()) {
    invariant @has_same_record(old self)
    invariant if (old self).indexes_agree() { @indexes_agree() }
    invariant every key: (Name, Number) {
      if @rulings.row(key) is not none {
        @rulings_indexed.covers(key) != _rest.rows_left().has(key)
      }
    }

    if done == count { return }
    ruling = row.value()
    @rulings_by_outlet.put(outlet_key(row.key(), ruling), ruling)
    @rulings_indexed = :through(row.key())
    done += 1
  }

  @rulings_indexed = :finished
}

// Returns at least those of the item's uncancelled rulings that concern the outlet. Thousands of
// other outlets may have rulings of their own, and those aren't read.
pub fn State.uncancelled_rulings_for_outlet(
  self,
  item: Name,
  outlet: Name,
) -> List<(Number, Ruling)> {
  claim if @indexes_agree() {
    (every (number, ruling) in result { @uncancelled_ruling(item, number) == ruling })
      and every number: Number {
        if @uncancelled_ruling(item, number) is some(ruling)
            and (ruling.outlet else outlet) == outlet {
          result.has((number, ruling))
        }
      }
  }

  if @rulings_indexed is not :finished { return @uncancelled_rulings(item) }
  if @saved_rulings_if_few(item) is some(saved) { return @without_cancelled(item, saved) }

  @without_cancelled(
    item,
    @saved_rulings_from_index(item, every_outlet) + @saved_rulings_from_index(item, outlet),
  )
}

// Returns none if there are more than a few. Most items have no more, and then one search of the
// rulings is quicker than two of the index.
fn State.saved_rulings_if_few(self, item: Name) -> List<(Number, Ruling)>? {
  claim if result is some(saved) { @are_saved_rulings(item, saved) }

  var saved = List<(Number, Ruling)>()
  for row in @rulings.all().under(item) {
    invariant every number: Number {
      if @rulings.row((item, number)) is some(ruling) {
        saved.has((number, ruling)) or _rest.rows_left().has((item, number))
      }
    }

    if saved.size == few { return none }
    saved.push((row.key().1, row.value()))
  }

  saved
}

// Returns just those that name this outlet, which may be `every_outlet`.
fn State.saved_rulings_from_index(self, item: Name, outlet: Text) -> List<(Number, Ruling)> {
  claim every (number, ruling) in result {
    @rulings_by_outlet.row((item, outlet, number)) == ruling
  }

  claim every number: Number {
    if @rulings_by_outlet.row((item, outlet, number)) is some(ruling) {
      result.has((number, ruling))
    }
  }

  @rulings_by_outlet.all().under((item, outlet)).to_list().map(((key, ruling)) => (key.2, ruling))
}

// ## Citations

// Says that the revision `citer` draws on a paragraph of the revision `cited`.
pub data Citation { cited: RevisionId, paragraph: Text, citer: RevisionId }

// A citation as it's saved. The store can search by the first parts of a tuple but not of a record,
// and this order finds those of an item, of its paragraph, or of that paragraph in one revision.
pub type CitationKey = (Name, Text, Number, Name, Number)

pub fn Citation.of_key(take key: CitationKey) -> Citation {
  (item, paragraph, number, citer_item, citer_number) = take key
  Citation {
    cited: RevisionId { item, number },
    paragraph,
    citer: RevisionId { item: citer_item, number: citer_number },
  }
}

// A live blog carries over hundreds of paragraphs at a time. So where an item draws on itself, its
// citation has this in place of the paragraph, and one row does for them all.
pub const own_paragraphs = "*"

pub fn citation_key(source: ParagraphId, citer: RevisionId) -> CitationKey {
  RevisionId { item, number } = source.revision
  paragraph: Text = if item == citer.item { own_paragraphs } else { source.name }
  (item, paragraph, number, citer.item, citer.number)
}

spec fn lists_sources(
  citations: store.Table<CitationKey, (), store.OnDisk>,
  citer: RevisionId,
  revision: Revision,
) -> Bool {
  every paragraph in revision.paragraphs {
    every source in paragraph.sources { citations.row(citation_key(source, citer)) is not none }
  }
}

spec fn State.has_citations(self) -> Bool {
  every key: (Name, Number) {
    if @revisions.row(key) is some(revision) and @revisions_indexed.covers(key) {
      lists_sources(@citations, RevisionId.of_key(key), revision)
    }
  }
}

// Returns how many there are.
fn add_citations(
  edit citations: store.Table<CitationKey, (), store.OnDisk>,
  citer: RevisionId,
  revision: Revision,
) -> Size {
  claim lists_sources(citations, citer, revision)
  claim every other: CitationKey {
    if (old citations).row(other) is not none { citations.row(other) is not none }
  }

  var distinct = Set<CitationKey>()
  for done, paragraph in revision.paragraphs {
    invariant every earlier in revision.paragraphs[..done] {
      every source in earlier.sources { distinct.has(citation_key(source, citer)) }
    }

    distinct.extend(paragraph.sources.map(source => citation_key(source, citer)))
  }

  for each in distinct {
    invariant every other: CitationKey {
      if (old citations).row(other) is not none or (distinct.has(other) and not _rest.has(other)) {
        citations.row(other) is not none
      }
    }

    citations.put(each, ())
  }

  distinct.size
}

fn State.index_revisions(edit self, count: Size) {
  proved require @revisions_indexed is not :finished
  claim @has_same_record(old self)
  claim if (old self).indexes_agree() { @indexes_agree() }

  var done = 0
  for row in @revisions.all().after(@revisions_indexed.last()) {
    invariant @has_same_record(old self)
    invariant if (old self).indexes_agree() { @indexes_agree() }
    invariant every key: (Name, Number) {
      if @revisions.row(key) is not none {
        @revisions_indexed.covers(key) != _rest.rows_left().has(key)
      }
    }

    if done >= count { return }
    done += 1 + add_citations(edit @citations, RevisionId.of_key(row.key()), row.value())
    @revisions_indexed = :through(row.key())
  }

  @revisions_indexed = :finished
}
