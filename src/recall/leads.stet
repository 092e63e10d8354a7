// What's known so far of the *leads*, which are the paragraphs that are part of a subject or draw
// on it. A revision is *examined* whole, and nothing is kept about its other paragraphs.
// backward.stet and forward.stet choose which revisions to examine.
import ../items { Name, Number, Paragraph, ParagraphId, RevisionId, Subject }
import ../promises
import ../rulings { Audience }
import ../state { State }

// The sources of some of a revision's paragraphs.
pub type SourcesByName = Map<Name, List<ParagraphId>>

// Work is counted in rows and sources that are read. A search of the disk takes as long as this
// many.
pub const search_work = 20

pub type Leads {
  pub readonly subject: Subject,
  pub readonly found: Map<RevisionId, SourcesByName> = Map(),  // the leads in each that's examined
  reach: Reach = :below(1),
}

// Which of the revisions with a lead are sure to have been found, by going forward. The subject's
// own paragraphs don't count here, since they're known to be leads in any revision.
type Reach =
  | below(Number)              // All those with a lower number have.
  | all(List<(Name, Number)>)  // They all have, and these are their keys, in order.

fn Reach.covers(self, revision: RevisionId) -> Bool {
  match self {
    :below(number) => revision.number < number
    :all(_) => true
  }
}

pub spec fn leads_to(state: State, subject: Subject, id: ParagraphId) -> Bool {
  decreases id.revision.number

  if promises.is_part_of(subject, id) { return true }
  paragraph = promises.filed(state, id) else return false
  any source in paragraph.sources {
    source.revision.number < id.revision.number and leads_to(state, subject, source)
  }
}

pub proof fn only_leads_are_hit(
  state: State,
  subject: Subject,
  id: ParagraphId,
  audience: Audience,
  time: Moment,
) {
  claim if promises.is_hit(state, subject, id, audience, time) { leads_to(state, subject, id) }
  decreases id.revision.number

  paragraph = promises.filed(state, id) else return
  prove every source in paragraph.sources {
    if source.revision.number < id.revision.number
        and promises.is_hit(state, subject, source, audience, time) {
      leads_to(state, subject, source)
    }
  } by {
    only_leads_are_hit(state, subject, source, audience, time)
  }
}

// Whether it has each of the revision's leads, and has the right sources for all that it has.
spec fn has_leads(
  leading: SourcesByName,
  state: State,
  subject: Subject,
  revision: RevisionId,
) -> Bool {
  every name: Name {
    if leading.get(name) is some(sources) {
      promises.filed(state, ParagraphId { revision, name })?.sources == sources
    } else {
      promises.filed(state, ParagraphId { revision, name }) is none
        or (if state.indexes_agree() {
          not leads_to(state, subject, ParagraphId { revision, name })
        })
    }
  }
}

// Whether its sources are right. That's all that an Outline relies on.
pub spec fn Leads.has_true_sources(self, state: State) -> Bool {
  every revision, leading in @found { has_leads(leading, state, @subject, revision) }
}

pub spec fn Leads.agrees_with(self, state: State) -> Bool {
  @has_true_sources(state)
    and (every id: ParagraphId {
      if state.indexes_agree() and @reach.covers(id.revision) and leads_to(state, @subject, id) {
        promises.is_part_of(@subject, id) or @found.has(id.revision)
      }
    })
    and if @reach is :all(keys) { lists_leads(keys, state, @subject) }
}

// Whether it's about the same subject, and has examined all that `earlier` had.
pub spec fn Leads.extends(self, earlier: Leads) -> Bool {
  @subject == earlier.subject and every id: RevisionId {
    if earlier.found.has(id) { @found.has(id) }
  }
}

spec fn lists_leads(keys: [(Name, Number)], state: State, subject: Subject) -> Bool {
  keys.is_sorted() and every id: ParagraphId {
    if state.indexes_agree() and leads_to(state, subject, id) {
      id.revision.item == subject.item or keys.has(id.revision.key())
    }
  }
}

pub fn Leads.new(subject: Subject) -> Leads { Leads { subject } }

// Whether every revision with a lead has been found.
pub fn Leads.is_complete(self) -> Bool { @reach is :all(_) }

// Returns the first revision from this one on that may have a lead, or none if no more do.
pub fn Leads.skip_from(self, state: State, id: RevisionId) -> RevisionId? {
  proved require @agrees_with(state)
  claim if result is some(next) { id.key() <= next.key() }
  claim every lead: ParagraphId {
    if state.indexes_agree()
        and leads_to(state, @subject, lead)
        and id.key() <= lead.revision.key() {
      result is some(next) and next.key() <= lead.revision.key()
    }
  }

  :all(keys) = @reach else return id
  if id.item == @subject.item { return id }

  next = keys.get(keys.partition_point(key => key < id.key())).map(key => RevisionId.of_key(key))

  // No revision of the subject's item may be skipped, whether or not it was found.
  would_skip_subject =
    id.item < @subject.item and (next is none or (next is some(it) and it.item >= @subject.item))
  if would_skip_subject { RevisionId.start_of(@subject.item) } else { next }
}

// Notes that every revision with a lead has been found, of those numbered below this.
pub fn Leads.reach_up_to(edit self, state: State, number: Number) {
  proved require @agrees_with(state)
  proved require every id: ParagraphId {
    if state.indexes_agree() and id.revision.number < number and leads_to(state, @subject, id) {
      promises.is_part_of(@subject, id) or @found.has(id.revision)
    }
  }

  claim @agrees_with(state) and @subject == old @subject and identical(@found, old @found)

  @reach = :below(number)
}

// Notes that they've all been found.
pub fn Leads.complete(edit self, state: State) {
  proved require @agrees_with(state)
  proved require every id: ParagraphId {
    if state.indexes_agree() and leads_to(state, @subject, id) {
      promises.is_part_of(@subject, id) or @found.has(id.revision)
    }
  }

  claim @agrees_with(state) and @subject == old @subject and identical(@found, old @found)

  var keys = List<(Name, Number)>()
  for id, leading in @found {
    invariant every done, names in @found {
      _rest.has(done) or names.is_empty() or keys.has(done.key())
    }

    if not leading.is_empty() { keys.push(id.key()) }
  }

  keys.sort()
  @reach = :all(keys)
}

pub fn work_to_read(paragraphs: [Paragraph]) -> Int {
  search_work + paragraphs.sum(paragraph => 1 + paragraph.sources.size)
}

// Finds the revision's leads, once those of its sources are known.
pub fn Leads.examine(edit self, state: State, id: RevisionId, paragraphs: [Paragraph]) {
  proved require @agrees_with(state)
  proved require paragraphs == (state.revisions.row(id.key())?.paragraphs else [])
  proved require every paragraph in paragraphs {
    every source in paragraph.sources { source.revision.number >= id.number or @knows(source) }
  }

  claim @agrees_with(state) and @found.has(id)
  claim identical(self, Leads { ..old self, found: @found }) and @extends(old self)

  names = Set.of(paragraphs.filter(paragraph => @is_lead(id, paragraph)).map(lead => lead.name))
  leading = sources_of_named(paragraphs, names)
  prove has_leads(leading, state, @subject, id)
  @found[id] = leading
}

fn sources_of_named(paragraphs: [Paragraph], names: Set<Name>) -> SourcesByName {
  claim every name: Name {
    result.get(name)
      == if names.has(name) { promises.named(paragraphs, name)?.sources } else { none }
  }

  var found = SourcesByName()
  for paragraph in paragraphs {
    if names.has(paragraph.name) and not found.has(paragraph.name) {
      found[paragraph.name] = paragraph.sources
    }
  }

  found
}

// Returns none unless the paragraph has been found to lead to the subject.
pub fn Leads.sources_of(self, id: ParagraphId) -> List<ParagraphId>? {
  (try @found.get(id.revision)).get(id.name)
}

// Whether it's known yet if the paragraph leads to the subject.
pub fn Leads.knows(self, id: ParagraphId) -> Bool {
  @reach.covers(id.revision) or @subject.covers(id) or @found.has(id.revision)
}

fn Leads.is_lead(self, id: RevisionId, paragraph: Paragraph) -> Bool {
  @subject.covers(ParagraphId { revision: id, name: paragraph.name })
    or paragraph.sources.any(
      source => @subject.covers(source)
        or (@found.get(source.revision) is some(leading) and leading.has(source.name))
    )
}
