// Finds the paragraphs that are hit, because they are or draw on a restricted part of a subject.
import ../clearance { Held }
import ../items { Name, ParagraphId, RevisionId, Subject }
import ../promises
import ../rulings { Audience, Restriction }
import ../runs { Run, RunId }
import ../sources
import ../standing
import ../state { State }
import ./finder { Finder }
import ./leads
import ./outline { Outline }
import ./rulebook { Group }

// The restriction is what ASK would give, whether or not that comes from the subject.
data Finding { restriction: Restriction, is_hit: Bool }

// What has been found about each junction, for one group.
type Findings = Map<ParagraphId, Finding>

// The work on one RECALL.
pub type Trace {
  now: Moment,
  finder: Finder,
  outline: Outline,
  found: Map<Group, Findings> = Map(),
}

spec fn Finding.is_exact(
  self,
  state: State,
  subject: Subject,
  id: ParagraphId,
  audience: Audience,
  now: Moment,
) -> Bool {
  sources.is_exact(@restriction, state, id, audience)
    and @is_hit == promises.is_hit(state, subject, id, audience, now)
}

spec fn suit(
  findings: Findings,
  state: State,
  subject: Subject,
  group: Group,
  named: Set<Name>,
  now: Moment,
) -> Bool {
  every id, finding in findings {
    every audience: Audience {
      if group.has(audience, named) { finding.is_exact(state, subject, id, audience, now) }
    }
  }
}

pub spec fn Trace.is_about(self, state: State, subject: Subject, now: Moment) -> Bool {
  opaque

  @now == now
    and @finder.leads.subject == subject
    and @outline.subject == subject
    and @finder.agrees_with(state)
    and @outline.agrees_with(state)
    and every group, findings in @found {
      suit(findings, state, subject, group, @outline.outlets, now)
    }
}

pub fn Trace.new(take finder: Finder, now: Moment) -> Trace {
  Trace { now, outline: Outline.new(finder.leads.subject), finder }
}

// Returns the first revision from this one on whose runs may be hit, or none if no more can be.
pub fn Trace.skip_from(self, state: State, id: RevisionId) -> RevisionId? {
  spec subject = @finder.leads.subject

  proved require @is_about(state, subject, @now)
  claim if result is some(next) { id.key() <= next.key() }
  claim every run: RunId, name: Name {
    if state.indexes_agree()
        and ran_and_is_hit(state, subject, run, name, @now)
        and id.key() <= run.revision.key() {
      result is some(next) and next.key() <= run.revision.key()
    }
  } by {
    leads.only_leads_are_hit(
      state,
      subject,
      ParagraphId { revision: run.revision, name },
      run.audience,
      @now,
    )
  }

  @finder.leads.skip_from(state, id)
}

// Whether it's one of the revision's paragraphs, and it ran, and it's hit.
pub spec fn ran_and_is_hit(
  state: State,
  subject: Subject,
  run: RunId,
  name: Name,
  now: Moment,
) -> Bool {
  opaque

  id = ParagraphId { revision: run.revision, name }
  promises.filed(state, id) is not none
    and state.ran(run, name)
    and promises.is_hit(state, subject, id, run.audience, now)
}

spec fn are_hits(hit: [Held], state: State, subject: Subject, run: RunId, now: Moment) -> Bool {
  every held in hit {
    ran_and_is_hit(state, subject, run, held.paragraph, now)
      and sources.is_exact(
        held.restriction,
        state,
        ParagraphId { revision: run.revision, name: held.paragraph },
        run.audience,
      )
  }
}

// Whether it lists just the run's hit paragraphs, each with its own time, or else a reason that's
// true of it.
pub spec fn lists_hits(
  hit: [Held],
  state: State,
  subject: Subject,
  run: RunId,
  now: Moment,
) -> Bool {
  are_hits(hit, state, subject, run, now) and every name: Name {
    if state.indexes_agree() and ran_and_is_hit(state, subject, run, name, now) {
      any held in hit { held.paragraph == name }
    }
  }
}

// Returns the run's paragraphs that are hit, in the revision's order.
pub fn Trace.hits_in(edit self, state: State, id: RunId, run: Run) -> List<Held> {
  spec subject = old @finder.leads.subject
  spec now = old @now

  proved require @is_about(state, subject, now) and state.runs.row(id.key()) == run
  claim @is_about(state, subject, now)
  claim lists_hits(result, state, subject, id, now)

  names = @finder.leads_in(state, id.revision)
  prove every name: Name {
    if state.indexes_agree() and ran_and_is_hit(state, subject, id, name, now) { names.has(name) }
  } by {
    leads.only_leads_are_hit(
      state,
      subject,
      ParagraphId { revision: id.revision, name },
      id.audience,
      now,
    )
  }

  var hit = List<Held>()
  for done, name in names {
    invariant @is_about(state, subject, now) and are_hits(hit, state, subject, id, now)
    invariant every earlier in names[..done] {
      if ran_and_is_hit(state, subject, id, earlier, now) {
        any held in hit { held.paragraph == earlier }
      }
    }

    if not run.includes(name) { continue }
    finding = @finding(state, ParagraphId { revision: id.revision, name }, id.audience)
    if finding.is_hit {
      hit.push(Held { paragraph: name, restriction: finding.restriction })
    }
  }

  hit
}

fn Trace.finding(edit self, state: State, id: ParagraphId, audience: Audience) -> Finding {
  spec subject = old @finder.leads.subject
  spec now = old @now

  proved require @is_about(state, subject, now)
  claim @is_about(state, subject, now) and result.is_exact(state, subject, id, audience, now)

  junction = @outline.stand_in(state, @finder.leads, id)
    else return Finding { restriction: :free, is_hit: false }
  group = @outline.group_of(audience)
  finding_at_junction(
    edit @found.get_or_insert(group, Map()),
    state,
    @outline,
    junction,
    group,
    @now,
  )
}

fn finding_at_junction(
  edit findings: Findings,
  state: State,
  outline: Outline,
  target: ParagraphId,
  group: Group,
  now: Moment,
) -> Finding {
  proved require outline.agrees_with(state)
  proved require suit(findings, state, outline.subject, group, outline.outlets, now)
  claim suit(findings, state, outline.subject, group, outline.outlets, now)
    and findings.get(target) == result

  if findings.get(target) is some(known) { return known }

  var stack: List<ParagraphId> = [target]
  while stack.pop() is some(id) {
    if findings.has(id) { continue }
    pending = outline.junctions[id].filter(source => not findings.has(source))
    if pending.is_empty() {
      findings[id] = combine(findings, state, outline, id, group, now)
    } else {
      stack.push(id)
      stack.append(pending)
    }
  }

  findings[target]
}

// Returns the finding for a junction, from its own rulings and the findings for those below it.
fn combine(
  findings: Findings,
  state: State,
  outline: Outline,
  id: ParagraphId,
  group: Group,
  now: Moment,
) -> Finding {
  spec subject = outline.subject

  proved require outline.agrees_with(state)
  proved require suit(findings, state, subject, group, outline.outlets, now)
  claim every audience: Audience {
    if group.has(audience, outline.outlets) { result.is_exact(state, subject, id, audience, now) }
  }

  book = outline.rulebooks[id.revision.item]
  rulings_on_it = book.standing_on(id.name, group)
  own = rulings_on_it.restriction_on(id)
  prove every audience: Audience {
    if group.has(audience, outline.outlets) { standing.is_own(own, state, id, audience) }
  } by {
    rulebook.standing_suits_group(book, state, id, group, outline.outlets, audience)
    standing.restriction_is_own(rulings_on_it, state, id, audience)
  }

  below = outline.junctions[id]
  var restriction = own, is_hit = false
  for done, source in below {
    invariant every audience: Audience {
      if group.has(audience, outline.outlets) {
        (if restriction is :barred(bar) { promises.has_bar(state, id, audience, bar) })
          and is_hit == (any earlier in below[..done] {
            promises.is_hit(state, subject, earlier, audience, now)
          })
          and every time: Moment {
            restriction.applies_at(time)
              == (own.applies_at(time) or any earlier in below[..done] {
                promises.is_restricted(state, earlier, audience, time)
              })
          }
      }
    }

    found = findings[source]
    restriction = rulings.stricter(restriction, found.restriction)
    is_hit = is_hit or found.is_hit
  }

  Finding {
    restriction,
    is_hit: is_hit or (outline.subject.covers(id) and restriction.applies_at(now)),
  }
}
