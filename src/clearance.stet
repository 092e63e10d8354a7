// Works out whether an item may run.
import ./items { Name, Number, Paragraph, ParagraphId, Revision, RevisionId }
import ./promises
import ./rulings { Audience, Restriction }
import ./sources { Search }
import ./state { State }

// With no `number`, the question is about the item's latest revision.
pub data Question { item: Name, number: Number?, audience: Audience }

// A paragraph that may not run now, and why.
pub data Held { paragraph: Name, restriction: Restriction }

// The revision may run now without the paragraphs in `held`, or whole once `restriction` is over.
pub data Answer { revision: RevisionId, restriction: Restriction, held: List<Held> }

spec fn is_any_restricted(
  state: State,
  id: RevisionId,
  paragraphs: [Paragraph],
  audience: Audience,
  time: Moment,
) -> Bool {
  any paragraph in paragraphs {
    promises.is_restricted(
      state,
      ParagraphId { revision: id, name: paragraph.name },
      audience,
      time,
    )
  }
}

// Whether `held` lists just those of the paragraphs that are restricted now, each with its own
// time, or else a reason that's true of it.
spec fn lists_restricted(
  held: [Held],
  state: State,
  id: RevisionId,
  paragraphs: [Paragraph],
  audience: Audience,
  now: Moment,
) -> Bool {
  (every paragraph in paragraphs {
    if promises.is_restricted(
      state,
      ParagraphId { revision: id, name: paragraph.name },
      audience,
      now,
    ) {
      any each in held { each.paragraph == paragraph.name }
    }
  })
    and every each in held {
      (any paragraph in paragraphs { paragraph.name == each.paragraph })
        and each.restriction.applies_at(now)
        and sources.is_exact(
          each.restriction,
          state,
          ParagraphId { revision: id, name: each.paragraph },
          audience,
        )
    }
}

// **Clearance.** It's cleared exactly when none of the paragraphs is restricted now. Otherwise it's
// told to wait for exactly as long as one is, and is told which they are, and why.
pub spec fn is_right(
  given: Answer,
  state: State,
  paragraphs: [Paragraph],
  audience: Audience,
  now: Moment,
) -> Bool {
  Answer { revision: id, restriction, held } = given
  (restriction is :free) == not is_any_restricted(state, id, paragraphs, audience, now)
    and lists_restricted(held, state, id, paragraphs, audience, now)
    and every time: Moment {
      if time >= now {
        restriction.applies_at(time) == is_any_restricted(state, id, paragraphs, audience, time)
      }
    }
}

// Returns none if no such revision has been filed.
pub fn answer(state: State, question: Question, now: Moment) -> Answer? {
  // It's about the revision that was asked for, or else the latest, and is none only if there's
  // none.
  claim every number: Number {
    if state.revisions.row((question.item, number)) is not none
        and (question.number else number) == number {
      result is some(found) and number <= found.revision.number
    }
  }

  claim if result is some(found) {
    found.revision.item == question.item
      and (question.number else found.revision.number) == found.revision.number
  }

  claim if result is some(found) {
    state.revisions.row(found.revision.key()) is some(Revision { paragraphs })
      and if state.indexes_agree() { is_right(found, state, paragraphs, question.audience, now) }
  }

  number = try (question.number else state.latest_number(question.item))
  id = RevisionId { item: question.item, number }
  revision = try state.revision(id)
  var search = Search.new(question.audience)
  answer_for_paragraphs(edit search, state, id, revision.paragraphs, now)
}

// Returns the answer for just these paragraphs of a revision.
pub fn answer_for_paragraphs(
  edit search: Search,
  state: State,
  id: RevisionId,
  paragraphs: [Paragraph],
  now: Moment,
) -> Answer {
  spec audience = (old search).audience

  proved require search.agrees_with(state)
  claim search.agrees_with(state) and search.audience == audience
  claim result.revision == id
  claim if state.indexes_agree() { is_right(result, state, paragraphs, audience, now) }
  claim every paragraph in paragraphs {
    search.has_settled(ParagraphId { revision: id, name: paragraph.name })
  }

  search.prepare_for(state, paragraphs.map(paragraph => ParagraphId {
    revision: id,
    name: paragraph.name,
  }))

  var whole = Restriction.free, held = List<Held>()
  for done, paragraph in paragraphs {
    // The list is right for the paragraphs so far.
    invariant if state.indexes_agree() {
      lists_restricted(held, state, id, paragraphs[..done], audience, now)
    }

    // And `whole` lasts as long as any of them is restricted.
    invariant every time: Moment {
      if state.indexes_agree() and time >= now {
        whole.applies_at(time) == is_any_restricted(state, id, paragraphs[..done], audience, time)
      }
    }

    restriction = search.restriction_of(state, ParagraphId { revision: id, name: paragraph.name })
    if restriction.applies_at(now) {
      whole = rulings.stricter(whole, restriction)
      held.push(Held { paragraph: paragraph.name, restriction })
    }
  }

  Answer { revision: id, restriction: whole, held }
}
