// Finds the paragraphs that are hit, because they are or draw on a restricted part of a subject.
import ./clearance { Held }
import ./items { ParagraphId, Subject }
import ./leads { Leads }
import ./outline { Outline }
import ./rulebook { Group }
import ./rulings { Restriction }
import ./runs { Run, RunId }
import ./state { State }

// The restriction is what ASK would give, whether or not that comes from the subject.
data Finding { restriction: Restriction, is_hit: Bool }

// What has been found about each junction, for one group.
type Findings = Map<ParagraphId, Finding>

// The work on one RECALL.
pub type Trace { now: Moment, leads: Leads, outline: Outline, found: Map<Group, Findings> = Map() }

pub fn Trace.new(subject: Subject, now: Moment) -> Trace {
  Trace { now, leads: Leads.new(subject), outline: Outline.new(subject) }
}

// Returns the run's paragraphs that are hit, in the revision's order.
pub fn Trace.hits_in(edit self, state: State, id: RunId, run: Run) -> List<Held> {
  var hit = List<Held>()
  for name in @leads.in_revision(state, id.revision) {
    if not run.includes(name) { continue }
    paragraph = ParagraphId { revision: id.revision, name }
    junction = @outline.stand_in(state, @leads, paragraph) else continue
    group = @outline.group_of(id.audience)
    finding = settle(edit @found.get_or_insert(group, Map()), @outline, junction, group, @now)
    if finding.is_hit {
      hit.push(Held { paragraph: name, restriction: finding.restriction })
    }
  }

  hit
}

fn settle(
  edit findings: Findings,
  outline: Outline,
  target: ParagraphId,
  group: Group,
  now: Moment,
) -> Finding {
  if findings.get(target) is some(known) { return known }

  var stack: List<ParagraphId> = [target]
  while stack.pop() is some(id) {
    if findings.has(id) { continue }
    below = outline.junctions[id]
    unsettled = below.filter(source => not findings.has(source))
    if unsettled.is_empty() {
      var restriction = outline.rulebooks[id.revision.item].restriction_on(id, group)
      for source in below {
        restriction = rulings.stricter(restriction, findings[source].restriction)
      }

      is_hit = (outline.subject.covers(id) and restriction.applies_at(now))
        or below.any(source => findings[source].is_hit)
      findings[id] = Finding { restriction, is_hit }
    } else {
      stack.push(id)
      stack.append(unsettled)
    }
  }

  findings[target]
}
