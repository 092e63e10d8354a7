// Goes back from a revision that has run, by its sources, until it's known which of its paragraphs
// lead to the subject.
import ../items { Paragraph, RevisionId }
import ../state { State }
import ./leads { Leads, work_to_read }

// The revisions that are still to be examined. Each one's sources are put above it.
pub type Trail { stack: List<RevisionId> }

pub fn Trail.new(target: RevisionId) -> Trail { Trail { stack: [target] } }

pub fn Trail.is_finished(self) -> Bool { @stack.is_empty() }

// Examines the next revision, or puts that off until its sources have been. Returns the work that
// took.
pub fn Trail.step(edit self, edit leads: Leads, state: State) -> Int {
  proved require leads.agrees_with(state)
  claim leads.agrees_with(state) and leads.extends(old leads)

  id = @stack.pop() else return 0
  if leads.found.has(id) { return 0 }

  paragraphs = state.revision(id)?.paragraphs else []
  unseen = unseen_sources(leads, id, paragraphs)
  if unseen.is_empty() {
    leads.examine(state, id, paragraphs)
  } else {
    @stack.push(id)
    @stack.append(unseen)
  }

  work_to_read(paragraphs)
}

// Returns the revisions that have to be examined before this one.
fn unseen_sources(leads: Leads, id: RevisionId, paragraphs: [Paragraph]) -> List<RevisionId> {
  claim if result.is_empty() {
    every paragraph in paragraphs {
      every source in paragraph.sources { leads.knows(source) }
    }
  }

  var unseen = Set<RevisionId>()
  for paragraph in paragraphs {
    items.check_older(paragraph.sources, id)
    for source in paragraph.sources {
      if not leads.knows(source) { unseen.add(source.revision) }
    }
  }

  unseen.into_list()
}
