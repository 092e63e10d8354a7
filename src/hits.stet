// Finds the paragraphs that are hit, because they are or draw on a restricted part of a subject.
import ./clearance { Held }
import ./items { ParagraphId, Subject }
import ./leads { Leads }
import ./rulings { Audience, Restriction }
import ./runs { Run, RunId }
import ./sources { Search }
import ./state { State }

// The restriction is the paragraph's own answer, whether or not it comes from the subject.
data Finding { restriction: Restriction, is_hit: Bool }

// The work on one RECALL.
pub type Trace { leads: Leads, now: Moment, searches: Map<Audience, Search> = Map() }

pub fn Trace.new(subject: Subject, now: Moment) -> Trace {
  Trace { leads: Leads.new(subject), now }
}

// Returns the run's paragraphs that are hit, in the revision's order.
pub fn Trace.hits_in(edit self, state: State, id: RunId, run: Run) -> List<Held> {
  var hit = List<Held>()
  for name in @leads.in_revision(state, id.revision) {
    if not run.includes(name) { continue }
    finding = @finding(state, ParagraphId { revision: id.revision, name }, id.audience)
    if finding.is_hit {
      hit.push(Held { paragraph: name, restriction: finding.restriction })
    }
  }

  hit
}

fn Trace.finding(edit self, state: State, target: ParagraphId, audience: Audience) -> Finding {
  edit search = @searches.get_or_insert(audience, Search.new(audience))
  restriction = search.restriction_of(state, target)
  var stack: List<ParagraphId> = [target], seen = Set<ParagraphId>()
  while stack.pop() is some(id) {
    if not seen.add(id) or not search.restriction_of(state, id).applies_at(@now) { continue }
    if @leads.subject.covers(id) { return Finding { restriction, is_hit: true } }
    stack.extend(sources.read_sources(state, id.revision).get(id.name) else continue)
  }

  Finding { restriction, is_hit: false }
}
