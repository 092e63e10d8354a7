// Judges a RUN. That may take seconds, so it's no part of the save, where it would hold up the
// desk's instructions. The save only checks that no ruling has overtaken it.
import ./clearance { Answer }
import ./items { Name, Paragraph, ParagraphId, Revision }
import ./runs { RunId }
import ./sources { Search }
import ./state { State }

// A publisher's request to run a revision, without some of its paragraphs.
pub data Proposal { run: RunId, without: List<Name> }

// It leaves out a paragraph that the revision lacks, one twice, or all of them.
pub data BadCut {}

// A run that was clear at one moment, and has something new to record.
pub data Permit { run: RunId, without: Set<Name>, basis: List<ParagraphId>, time: Moment }

pub data Judgment { answer: Answer, permit: Permit? }

// Returns none if no such revision has been filed.
pub fn judge(state: State, proposal: Proposal, now: Moment) -> Judgment? fails BadCut {
  run = proposal.run
  revision = try state.revision(run.revision)
  without = Set.of(proposal.without)
  kept = revision.paragraphs.filter(paragraph => not without.has(paragraph.name))
  if kept.is_empty() or kept.size + proposal.without.size != revision.paragraphs.size {
    fail BadCut {}
  }

  var search = Search.new(run.audience)
  answer = clearance.judge(edit search, state, run.revision, kept, now)
  if answer.restriction is not :free or state.has_run(run, without) {
    return Judgment { answer, permit: none }
  }

  Judgment { answer, permit: Permit { run, without, basis: search.basis(), time: now } }
}

// Records the run, unless a ruling that was saved since it was judged stops it. Revisions never
// change, so their sources needn't be followed again.
pub fn record(edit state: State, permit: Permit) -> Bool {
  if sources.is_any_ruled_out(state, permit.basis, permit.run.audience, permit.time) {
    return false
  }

  state.record_run(permit.run, permit.without)
  true
}
