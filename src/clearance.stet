// Works out whether an item may run.
import ./items { Name, Number, RevisionId }
import ./rulings { Audience, Restriction }
import ./state { State }

// With no `number`, the question is about the item's latest revision.
pub data Question { item: Name, number: Number?, audience: Audience }

// A paragraph that may not run now, and why.
pub data Held { paragraph: Name, restriction: Restriction }

// The revision may run now without the paragraphs in `held`, or whole once `restriction` is over.
pub data Answer { revision: RevisionId, restriction: Restriction, held: List<Held> }

// Returns none if no such revision has been filed.
pub fn answer(state: State, question: Question, now: Moment) -> Answer? {
  number = try (question.number else state.latest_number(question.item))
  id = RevisionId { item: question.item, number }
  revision = try state.revision(id)
  item_rulings = state.rulings_on(id.item)
  var whole = Restriction.free, held = List<Held>()
  for paragraph in revision.paragraphs {
    restriction = rulings.restriction_on(item_rulings, paragraph.name, question.audience)
    if restriction.applies_at(now) {
      whole = rulings.stricter(whole, restriction)
      held.push(Held { paragraph: paragraph.name, restriction })
    }
  }

  Answer { revision: id, restriction: whole, held }
}
