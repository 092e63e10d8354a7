// Judges a RUN. That may take seconds, so it's no part of the save, where it would hold up the
// desk's instructions. The save only checks that no ruling has overtaken it.
import ./clearance { Answer }
import ./items { Name, Paragraph, ParagraphId, Revision }
import ./promises
import ./runs { RunId }
import ./sources { Search }
import ./state { State }

// A publisher's request to run a revision, without some of its paragraphs.
pub data Proposal { run: RunId, without: List<Name> }

// It leaves out a paragraph that the revision lacks, one twice, or all of them.
pub data BadCut {}

// A run that was clear at one moment. It may be on file already.
pub data Permit { run: RunId, without: Set<Name>, basis: List<ParagraphId>, time: Moment }

pub data Judgment { answer: Answer, permit: Permit? }
  where (permit is not none) == (answer.restriction is :free)

// Whether all that the run keeps, and all that that draws on, is in the permit's basis.
pub spec fn Permit.is_founded(self, state: State) -> Bool {
  state.revisions.row(@run.revision.key()) is some(revision)
    and every paragraph in revision.paragraphs {
      @without.has(paragraph.name)
        or sources.rests_on(
          state,
          ParagraphId { revision: @run.revision, name: paragraph.name },
          @basis,
        )
    }
}

// Returns none if no such revision has been filed.
pub fn judge(state: State, proposal: Proposal, now: Moment) -> Judgment? fails BadCut {
  spec id = proposal.run.revision
  spec filed = state.revisions.row(id.key())

  claim (succeeds and result is none) == (filed is none)
  claim if proposal.without.is_empty() and filed is some(whole) and whole.paragraphs.size > 0 {
    succeeds
  }

  // The answer is ASK's, for the paragraphs that are kept.
  claim if state.indexes_agree() and succeeds and result is some(found) {
    filed is some(whole)
      and found.answer.revision == id
      and clearance.is_right(
        found.answer,
        state,
        whole.paragraphs.filter(paragraph => not proposal.without.has(paragraph.name)),
        proposal.run.audience,
        now,
      )
  }

  claim if succeeds and result is some(found) and found.permit is some(permit) {
    permit.run == proposal.run
      and permit.time == now
      and (if state.indexes_agree() { permit.is_founded(state) })
      and every name: Name { permit.without.has(name) == proposal.without.has(name) }
  }

  run = proposal.run
  revision = try state.revision(run.revision)
  without = Set.of(proposal.without)
  kept = revision.paragraphs.filter(paragraph => not without.has(paragraph.name))
  if kept.is_empty() or kept.size + proposal.without.size != revision.paragraphs.size {
    fail BadCut {}
  }

  var search = Search.new(run.audience)
  answer = clearance.answer_for_paragraphs(edit search, state, run.revision, kept, now)
  if answer.restriction is not :free { return Judgment { answer, permit: none } }

  basis = search.basis()
  prove every paragraph in kept {
    if state.indexes_agree() {
      sources.rests_on(state, ParagraphId { revision: id, name: paragraph.name }, basis)
    }
  } by {
    sources.clear_rests_on_basis(
      search,
      state,
      ParagraphId { revision: id, name: paragraph.name },
      basis,
      now,
    )
  }

  Judgment { answer, permit: Permit { run, without, basis, time: now } }
}

pub spec fn Permit.holds(self, state: State) -> Bool {
  every id in @basis { not promises.is_ruled_out(state, id, @run.audience, @time) }
}

// Records the run, unless a ruling that was saved since it was judged stops it. Revisions never
// change, so their sources needn't be followed again. A repeat writes nothing, so it needs no room.
pub fn record(edit state: State, permit: Permit) -> Bool {
  claim if (old state).indexes_agree() {
    result == permit.holds(old state) and state.indexes_agree()
  }

  claim if result {
    state.has_recorded_run(old state, permit.run, permit.without)
  } else {
    identical(state, old state)
  }

  if sources.is_any_ruled_out(state, permit.basis, permit.run.audience, permit.time) {
    return false
  }

  state.record_run(permit.run, permit.without)
  true
}
