// Every answer is proved to follow `is_restricted`. These lemmas show that it keeps NOTES.md's
// rules.
import ./items { Name, Number, ParagraphId }
import ./promises { action_of, concerns, filed, is_restricted, is_ruled_out }
import ./rulings { Action, Audience }
import ./state { Instruction, State }

spec fn draws_on(state: State, id: ParagraphId, source: ParagraphId) -> Bool {
  filed(state, id) is some(paragraph) and paragraph.sources.has(source)
}

// **Sources.** If a paragraph may run, then every paragraph along any chain of its sources is
// known, and none is embargoed, withdrawn or corrected.
pub proof fn no_source_is_restricted(
  state: State,
  chain: [ParagraphId],
  audience: Audience,
  time: Moment,
) {
  require chain.size > 0 and not is_restricted(state, chain[0], audience, time)
  require every i in 1..chain.size { draws_on(state, chain[i - 1], chain[i]) }
  claim every id in chain {
    filed(state, id) is not none and not is_ruled_out(state, id, audience, time)
  }

  if chain.size > 1 { no_source_is_restricted(state, chain[1..], audience, time) }
}

// **Regions.** A ruling for one region or outlet changes nothing for any other.
pub proof fn others_are_untouched(
  before: State,
  after: State,
  instruction: Instruction,
  id: ParagraphId,
  audience: Audience,
  time: Moment,
) {
  require after.has_recorded(before, instruction)
  require instruction.order is :rule(ruling)
    and ((ruling.region is some(region) and region != audience.region)
      or (ruling.outlet is some(outlet) and outlet != audience.outlet))
  claim is_restricted(after, id, audience, time) == is_restricted(before, id, audience, time)

  same_restrictions(before, after, id, audience, time)
}

spec fn is_about_the_same(a: Action, b: Action) -> Bool {
  (a is :embargo(_) | :lift) == (b is :embargo(_) | :lift) and (a is :correct) == (b is :correct)
}

// **Delays.** Where the desk has ruled on the same matter since, a late ruling changes nothing
// for a paragraph's own restriction.
pub proof fn late_ruling_undoes_nothing(
  before: State,
  after: State,
  late: Instruction,
  newer: Number,
  id: ParagraphId,
  audience: Audience,
  time: Moment,
) {
  require after.has_recorded(before, late) and newer > late.number
  require late.item == id.revision.item
    and late.order is :rule(ruling)
    and action_of(before, newer, id, audience) is some(action)
    and is_about_the_same(action, ruling.action)
  claim is_ruled_out(after, id, audience, time) == is_ruled_out(before, id, audience, time)
}

// Whether the desk has since ruled on the same matter wherever the late ruling touches the
// paragraph, or anything that it draws on.
spec fn is_overruled(state: State, late: Instruction, id: ParagraphId, audience: Audience) -> Bool {
  decreases id.revision.number

  :rule(ruling) = late.order else return false
  paragraph = filed(state, id) else return true
  (if late.item == id.revision.item and concerns(ruling, id, audience) {
    any newer: Number {
      newer > late.number
        and action_of(state, newer, id, audience) is some(action)
        and is_about_the_same(action, ruling.action)
    }
  })
    and every source in paragraph.sources {
      source.revision.number >= id.revision.number or is_overruled(state, late, source, audience)
    }
}

// Nor does it change anything for a story that draws on what it touches, however indirectly.
pub proof fn late_ruling_changes_no_story(
  before: State,
  after: State,
  late: Instruction,
  id: ParagraphId,
  audience: Audience,
  time: Moment,
) {
  require after.has_recorded(before, late) and is_overruled(before, late, id, audience)
  claim is_restricted(after, id, audience, time) == is_restricted(before, id, audience, time)
  decreases id.revision.number

  prove filed(after, id) == filed(before, id)

  paragraph = filed(before, id) else return
  prove is_ruled_out(after, id, audience, time) == is_ruled_out(before, id, audience, time)
  prove every source in paragraph.sources {
    if source.revision.number < id.revision.number {
      is_restricted(after, source, audience, time) == is_restricted(before, source, audience, time)
    }
  } by {
    if source.revision.number < id.revision.number {
      late_ruling_changes_no_story(before, after, late, source, audience, time)
    }
  }
}

// **The last word.** If the desk's newest ruling on a paragraph stops it, then no story that
// draws on it may run. This holds whatever else has been saved, and in whatever order.
pub proof fn last_word_holds(
  state: State,
  chain: [ParagraphId],
  source: ParagraphId,
  number: Number,
  audience: Audience,
  time: Moment,
) {
  require chain.has(source) and every i in 1..chain.size { draws_on(state, chain[i - 1], chain[i]) }
  require every later: Number {
    if later > number { action_of(state, later, source, audience) is none }
  }

  require match action_of(state, number, source, audience) {
    some(:embargo(end)) => time < end
    some(:withdraw) => true
    some(:correct) => source.revision.number < number
    else => false
  }

  claim is_restricted(state, chain[0], audience, time)

  if not is_restricted(state, chain[0], audience, time) {
    no_source_is_restricted(state, chain, audience, time)
  }
}

// **Order.** Two instructions have the same effect whichever arrives first.
pub proof fn order_is_ignored(
  start: State,
  a: Instruction,
  b: Instruction,
  after_a: State,
  after_a_b: State,
  after_b: State,
  after_b_a: State,
  id: ParagraphId,
  audience: Audience,
  time: Moment,
) {
  require after_a.has_recorded(start, a) and after_a_b.has_recorded(after_a, b)
  require after_b.has_recorded(start, b) and after_b_a.has_recorded(after_b, a)
  claim is_restricted(after_a_b, id, audience, time) == is_restricted(after_b_a, id, audience, time)

  same_restrictions(after_a_b, after_b_a, id, audience, time)
}

// **Repeats.** An instruction that's already saved changes nothing when it comes again.
pub proof fn repeat_is_ignored(
  before: State,
  after: State,
  repeat: Instruction,
  id: ParagraphId,
  audience: Audience,
  time: Moment,
) {
  require before.instruction_at((repeat.item, repeat.number)) == repeat.order
  require after.has_recorded(before, repeat)
  claim is_restricted(after, id, audience, time) == is_restricted(before, id, audience, time)

  same_restrictions(before, after, id, audience, time)
}

proof fn same_restrictions(a: State, b: State, id: ParagraphId, audience: Audience, time: Moment) {
  require every key: (Name, Number) { a.revisions.row(key) == b.revisions.row(key) }
  require every number: Number, other: ParagraphId {
    action_of(a, number, other, audience) == action_of(b, number, other, audience)
  }

  claim is_restricted(a, id, audience, time) == is_restricted(b, id, audience, time)
  decreases id.revision.number

  paragraph = filed(a, id) else return
  prove every source in paragraph.sources {
    if source.revision.number < id.revision.number {
      is_restricted(a, source, audience, time) == is_restricted(b, source, audience, time)
    }
  } by {
    if source.revision.number < id.revision.number {
      same_restrictions(a, b, source, audience, time)
    }
  }
}
