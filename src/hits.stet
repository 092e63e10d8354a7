// Finds the paragraphs that are hit, because they are or draw on a restricted part of a subject.
import ./items { ParagraphId, Subject }
import ./rulings { Audience, Restriction }
import ./sources { Search }
import ./state { State }

// The restriction is the paragraph's own answer, whether or not it comes from the subject.
pub data Finding { restriction: Restriction, is_hit: Bool }

// The work on one RECALL.
pub type Trace { subject: Subject, now: Moment, searches: Map<Audience, Search> = Map() }

pub fn Trace.new(subject: Subject, now: Moment) -> Trace { Trace { subject, now } }

pub fn Trace.finding(edit self, state: State, target: ParagraphId, audience: Audience) -> Finding {
  edit search = @searches.get_or_insert(audience, Search.new(audience))
  restriction = search.restriction_of(state, target)
  var stack: List<ParagraphId> = [target], seen = Set<ParagraphId>()
  while stack.pop() is some(id) {
    if not seen.add(id) or not search.restriction_of(state, id).applies_at(@now) { continue }
    if @subject.covers(id) { return Finding { restriction, is_hit: true } }
    stack.extend(sources.read_sources(state, id.revision).get(id.name) else continue)
  }

  Finding { restriction, is_hit: false }
}
