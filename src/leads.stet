// Finds the paragraphs that lead to a subject, which means that they're part of it or draw on it.
// A RECALL looks at everything that has run, and most of that doesn't. So this takes a revision at
// a time, and keeps nothing about its other paragraphs.
import ./items { Name, Paragraph, ParagraphId, RevisionId, Subject }
import ./promises
import ./rulings { Audience }
import ./state { State }

// The sources of some of a revision's paragraphs.
type SourcesByName = Map<Name, List<ParagraphId>>

pub type Leads { pub readonly subject: Subject, found: Map<RevisionId, SourcesByName> = Map() }

pub spec fn leads_to(state: State, subject: Subject, id: ParagraphId) -> Bool {
  decreases id.revision.number

  if promises.is_part_of(subject, id) { return true }
  paragraph = promises.filed(state, id) else return false
  any source in paragraph.sources {
    source.revision.number < id.revision.number and leads_to(state, subject, source)
  }
}

pub proof fn only_leads_are_hit(
  state: State,
  subject: Subject,
  id: ParagraphId,
  audience: Audience,
  time: Moment,
) {
  claim if promises.is_hit(state, subject, id, audience, time) { leads_to(state, subject, id) }
  decreases id.revision.number

  paragraph = promises.filed(state, id) else return
  prove every source in paragraph.sources {
    if source.revision.number < id.revision.number
        and promises.is_hit(state, subject, source, audience, time) {
      leads_to(state, subject, source)
    }
  } by {
    only_leads_are_hit(state, subject, source, audience, time)
  }
}

// Whether it has each of the revision's leads, and has the right sources for all that it has.
spec fn has_leads(
  leading: SourcesByName,
  state: State,
  subject: Subject,
  revision: RevisionId,
) -> Bool {
  every name: Name {
    if leading.get(name) is some(sources) {
      promises.filed(state, ParagraphId { revision, name })?.sources == sources
    } else {
      promises.filed(state, ParagraphId { revision, name }) is none
        or not leads_to(state, subject, ParagraphId { revision, name })
    }
  }
}

pub spec fn Leads.agrees_with(self, state: State) -> Bool {
  every revision, leading in @found { has_leads(leading, state, @subject, revision) }
}

pub fn Leads.new(subject: Subject) -> Leads { Leads { subject } }

// Returns those of the revision's paragraphs that lead to the subject, in its own order.
pub fn Leads.in_revision(edit self, state: State, target: RevisionId) -> List<Name> {
  proved require @agrees_with(state)
  claim @agrees_with(state) and @subject == old @subject
  claim every name: Name {
    if promises.filed(state, ParagraphId { revision: target, name }) is none {
      not result.has(name)
    } else {
      result.has(name) or not leads_to(state, @subject, ParagraphId { revision: target, name })
    }
  }

  var stack: List<RevisionId> = [target]
  while stack.pop() is some(id) {
    invariant @agrees_with(state) and @subject == old @subject

    if @found.has(id) { continue }
    paragraphs = state.revision(id)?.paragraphs else []
    unseen = @unseen_sources(id, paragraphs)
    if unseen.is_empty() {
      names = Set.of(paragraphs.filter(paragraph => @is_lead(id, paragraph)).map(lead => lead.name))
      leading = sources_of_named(paragraphs, names)
      prove has_leads(leading, state, @subject, id)
      @found[id] = leading
    } else {
      stack.push(id)
      stack.append(unseen)
    }
  }

  @found[target].keys()
}

fn sources_of_named(paragraphs: [Paragraph], names: Set<Name>) -> SourcesByName {
  claim every name: Name {
    result.get(name)
      == if names.has(name) { promises.named(paragraphs, name)?.sources } else { none }
  }

  var found = SourcesByName()
  for paragraph in paragraphs {
    if names.has(paragraph.name) and not found.has(paragraph.name) {
      found[paragraph.name] = paragraph.sources
    }
  }

  found
}

// Returns none unless the paragraph has been found to lead to the subject.
pub fn Leads.sources_of(self, id: ParagraphId) -> List<ParagraphId>? {
  (try @found.get(id.revision)).get(id.name)
}

// Returns the revisions that have to be looked at before this one.
fn Leads.unseen_sources(self, id: RevisionId, paragraphs: [Paragraph]) -> List<RevisionId> {
  claim if result.is_empty() {
    every paragraph in paragraphs {
      every source in paragraph.sources { @subject.covers(source) or @found.has(source.revision) }
    }
  }

  var unseen = Set<RevisionId>()
  for paragraph in paragraphs {
    for source in paragraph.sources {
      if source.revision.number >= id.number {
        panic("a source that isn't older is refused when it's filed")
      }

      if not @subject.covers(source) and not @found.has(source.revision) {
        unseen.add(source.revision)
      }
    }
  }

  unseen.into_list()
}

fn Leads.is_lead(self, id: RevisionId, paragraph: Paragraph) -> Bool {
  @subject.covers(ParagraphId { revision: id, name: paragraph.name })
    or paragraph.sources.any(
      source => @subject.covers(source) or @found[source.revision].has(source.name)
    )
}
