// Works out whether an item may run.
import ./items { Name, Number, RevisionId }
import ./state { State }

// With no `number`, the question is about the item's latest revision.
pub data Question { item: Name, number: Number?, region: Name, outlet: Name }

pub type Answer = unknown | clear(RevisionId)

pub fn answer(state: State, question: Question) -> Answer {
  number = question.number else state.latest_number(question.item) else return :unknown
  id = RevisionId { item: question.item, number }
  if state.revision(id) is none { :unknown } else { :clear(id) }
}
