// Works out whether an item may run.
import ./items { Name, Number, ParagraphId, RevisionId }
import ./rulings { Audience, Restriction }
import ./sources { Search }
import ./state { State }

// With no `number`, the question is about the item's latest revision.
pub data Question { item: Name, number: Number?, audience: Audience }

// A paragraph that may not run now, and why.
pub data Held { paragraph: Name, restriction: Restriction }

// The revision may run now without the paragraphs in `held`, or whole once `restriction` is over.
pub data Answer { revision: RevisionId, restriction: Restriction, held: List<Held> }

// Returns none if no such revision has been filed.
pub fn answer(state: State, question: Question, now: Moment) -> Answer? {
  number = try (question.number else state.latest_number(question.item))
  id = RevisionId { item: question.item, number }
  revision = try state.revision(id)
  var search = Search.new(question.audience)
  var whole = Restriction.free, held = List<Held>()
  for paragraph in revision.paragraphs {
    restriction = search.restriction_of(state, ParagraphId { revision: id, name: paragraph.name })
    if restriction.applies_at(now) {
      whole = rulings.stricter(whole, restriction)
      held.push(Held { paragraph: paragraph.name, restriction })
    }
  }

  Answer { revision: id, restriction: whole, held }
}
