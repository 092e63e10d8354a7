// Finds the paragraphs that lead to a subject, which means that they're part of it or draw on it.
// A RECALL looks at everything that has run, and most of that doesn't. So this takes a revision at
// a time, and keeps nothing about its other paragraphs.
import ./items { Name, Paragraph, ParagraphId, RevisionId, Subject }
import ./sources { SourcesByName }
import ./state { State }

pub type Leads { pub readonly subject: Subject, found: Map<RevisionId, SourcesByName> = Map() }

pub fn Leads.new(subject: Subject) -> Leads { Leads { subject } }

// Returns those of the revision's paragraphs that lead to the subject, in its own order.
pub fn Leads.in_revision(edit self, state: State, target: RevisionId) -> List<Name> {
  var stack: List<RevisionId> = [target]
  while stack.pop() is some(id) {
    if @found.has(id) { continue }
    paragraphs = state.revision(id)?.paragraphs else []
    unseen = @unseen_sources(id, paragraphs)
    if unseen.is_empty() {
      leading = paragraphs.filter(paragraph => @is_lead(id, paragraph))
      @found[id] = sources.by_name(leading)
    } else {
      stack.push(id)
      stack.append(unseen)
    }
  }

  @found[target].keys()
}

// Returns none unless the paragraph has been found to lead to the subject.
pub fn Leads.sources_of(self, id: ParagraphId) -> List<ParagraphId>? {
  (try @found.get(id.revision)).get(id.name)
}

// Returns the revisions that have to be looked at before this one.
fn Leads.unseen_sources(self, id: RevisionId, paragraphs: [Paragraph]) -> List<RevisionId> {
  var unseen = Set<RevisionId>()
  for paragraph in paragraphs {
    for source in paragraph.sources {
      if source.revision.number >= id.number {
        panic("a source that isn't older is refused when it's filed")
      }

      if not @subject.covers(source) and not @found.has(source.revision) {
        unseen.add(source.revision)
      }
    }
  }

  unseen.into_list()
}

fn Leads.is_lead(self, id: RevisionId, paragraph: Paragraph) -> Bool {
  @subject.covers(ParagraphId { revision: id, name: paragraph.name })
    or paragraph.sources.any(
      source => @subject.covers(source) or @found[source.revision].has(source.name)
    )
}
