// Finds a subject's leads by searching both ways, and shares the work between the two.
//
// It works back from each revision that has run, and does as much work going forward from the
// subject. Once that has found all that draws on the subject, the other runs can be skipped.
// Neither way would do alone, as there may be millions that draw on it, and a page needs only a
// few.
import ../items { Name, ParagraphId, RevisionId, Subject }
import ../promises
import ../state { State }
import ./backward { Trail }
import ./forward { Frontier }
import ./leads { Leads, leads_to }

// Going forward starts with this much work in hand, which is enough for most subjects.
pub const head_start = 10_000

pub type Finder {
  pub readonly leads: Leads,
  frontier: Frontier,
  credit: Int,  // the work that going forward may still do
}

pub spec fn Finder.agrees_with(self, state: State) -> Bool {
  @leads.agrees_with(state) and @frontier.goes_with(@leads, state)
}

pub fn Finder.new(state: State, subject: Subject, credit: Int) -> Finder {
  claim result.agrees_with(state) and result.leads.subject == subject

  (frontier, work) = Frontier.new(state, subject)
  var finder = Finder { leads: Leads.new(subject), frontier, credit: credit - work }
  finder.spend_credit(state)
  finder
}

// Returns those of the revision's paragraphs that lead to the subject, in its own order.
pub fn Finder.leads_in(edit self, state: State, target: RevisionId) -> List<Name> {
  spec subject = old @leads.subject

  proved require @agrees_with(state)
  claim @agrees_with(state) and @leads.subject == subject
  claim every name: Name {
    if promises.filed(state, ParagraphId { revision: target, name }) is none {
      not result.has(name)
    } else {
      result.has(name)
        or (if state.indexes_agree() {
          not leads_to(state, subject, ParagraphId { revision: target, name })
        })
    }
  }

  var trail = Trail.new(target)
  while not trail.is_finished() {
    invariant @agrees_with(state) and @leads.subject == subject

    // A step counts even if it reads nothing, as when one revision has many runs.
    @credit += 1
    @spend_credit(state)
    @credit += trail.step(edit @leads, state)
  }

  @leads.found[target].keys()
}

// Goes forward while there's credit. That takes the citations, so it can't until they're indexed.
fn Finder.spend_credit(edit self, state: State) {
  proved require @agrees_with(state)
  claim @agrees_with(state) and @leads.subject == old @leads.subject

  if not state.is_indexed() { return }

  while @credit > 0 and not @leads.is_complete() { @credit -= @frontier.step(edit @leads, state) }
}
