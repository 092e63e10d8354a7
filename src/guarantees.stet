// Every answer is proved to follow `is_restricted`. These lemmas show that it keeps NOTES.md's
// rules. Each datagram is saved by one `State.record_all`, which leaves `has_recorded_all` true.
import ./items { Name, Number, ParagraphId, Subject }
import ./permits { Permit }
import ./promises {
  action_of, can_replace, concerns, filed, is_corrected, is_embargoed, is_restricted, is_ruled_out,
  is_standing_withdrawal, is_withdrawn, ruling_of,
}
import ./rulings { Action, Audience, Bar, Ruling }
import ./runs { RunId }
import ./sources
import ./state { Instruction, State }

spec fn draws_on(state: State, id: ParagraphId, source: ParagraphId) -> Bool {
  filed(state, id) is some(paragraph) and paragraph.sources.has(source)
}

// **Sources.** If a paragraph may run, then every paragraph along any chain of its sources is
// known, and none is embargoed, withdrawn or corrected.
pub proof fn no_source_is_restricted(
  state: State,
  chain: [ParagraphId],
  audience: Audience,
  time: Moment,
) {
  require chain.size > 0 and not is_restricted(state, chain[0], audience, time)
  require every i in 1..chain.size { draws_on(state, chain[i - 1], chain[i]) }
  claim every id in chain {
    filed(state, id) is not none and not is_ruled_out(state, id, audience, time)
  }

  if chain.size > 1 { no_source_is_restricted(state, chain[1..], audience, time) }
}

// **Regions.** Rulings for some regions or outlets change nothing for any other.
pub proof fn others_are_untouched(
  before: State,
  after: State,
  datagram: [Instruction],
  id: ParagraphId,
  audience: Audience,
  time: Moment,
) {
  require after.has_recorded_all(before, datagram)
  require every instruction in datagram {
    instruction.order is :rule(ruling)
      and ((ruling.region is some(region) and region != audience.region)
        or (ruling.outlet is some(outlet) and outlet != audience.outlet))
  }

  claim is_restricted(after, id, audience, time) == is_restricted(before, id, audience, time)

  same_restrictions(before, after, id, audience, time)
}

spec fn is_about_the_same(a: Action, b: Action) -> Bool {
  (a is :embargo(_) | :lift) == (b is :embargo(_) | :lift) and (a is :correct) == (b is :correct)
}

// Whether a ruling with a higher number has taken this one's place for the paragraph. Any newer
// correction does, since it covers all the revisions that an older one does.
spec fn has_newer(
  state: State,
  number: Number,
  ruling: Ruling,
  id: ParagraphId,
  audience: Audience,
) -> Bool {
  any newer: Number {
    newer > number
      and ruling_of(state, newer, id, audience) is some(other)
      and is_about_the_same(other.action, ruling.action)
      and (can_replace(other, ruling) or ruling.action is :correct)
  }
}

// Whether it's a ruling that either doesn't touch the paragraph, or has been overruled there.
spec fn is_overruled_at(
  state: State,
  late: Instruction,
  id: ParagraphId,
  audience: Audience,
) -> Bool {
  late.order is :rule(ruling)
    and if late.item == id.revision.item and concerns(ruling, id, audience) {
      has_newer(state, late.number, ruling, id, audience)
    }
}

// **Delays.** Where a newer ruling has taken its place, a late one changes nothing for a
// paragraph's own restriction.
pub proof fn late_ruling_undoes_nothing(
  before: State,
  after: State,
  datagram: [Instruction],
  id: ParagraphId,
  audience: Audience,
  time: Moment,
) {
  require after.has_recorded_all(before, datagram)
  require every late in datagram { is_overruled_at(before, late, id, audience) }
  claim is_ruled_out(after, id, audience, time) == is_ruled_out(before, id, audience, time)

  prove adds_only_overruled(before, after, id, audience)
  prove every number: Number {
    if is_standing_withdrawal(before, number, id, audience) { is_withdrawn(after, id, audience) }
  } by {
    withdrawal_stands(before, after, number, id, audience)
  }
}

spec fn adds_only_overruled(
  before: State,
  after: State,
  id: ParagraphId,
  audience: Audience,
) -> Bool {
  every number: Number {
    ruling_of(after, number, id, audience) == ruling_of(before, number, id, audience)
      or (ruling_of(before, number, id, audience) is none
        and ruling_of(after, number, id, audience) is some(ruling)
        and has_newer(before, number, ruling, id, audience))
  }
}

// A late restoration may come after this withdrawal, but then a newer withdrawal comes after that.
proof fn withdrawal_stands(
  before: State,
  after: State,
  number: Number,
  id: ParagraphId,
  audience: Audience,
) {
  require adds_only_overruled(before, after, id, audience)
  require is_standing_withdrawal(before, number, id, audience)
  claim is_withdrawn(after, id, audience)
  decreases Int.max_value() - number

  prove every newer: Number {
    if newer > number and is_standing_withdrawal(before, newer, id, audience) {
      is_withdrawn(after, id, audience)
    }
  } by {
    withdrawal_stands(before, after, newer, id, audience)
  }
}

// The same, for the paragraph and for everything that it draws on.
spec fn is_overruled(state: State, late: Instruction, id: ParagraphId, audience: Audience) -> Bool {
  decreases id.revision.number

  paragraph = filed(state, id) else return late.order is :rule(_)
  is_overruled_at(state, late, id, audience) and every source in paragraph.sources {
    source.revision.number >= id.revision.number or is_overruled(state, late, source, audience)
  }
}

// So late rulings change nothing for a story either, however indirectly it draws on what they
// touch.
pub proof fn late_ruling_changes_no_story(
  before: State,
  after: State,
  datagram: [Instruction],
  id: ParagraphId,
  audience: Audience,
  time: Moment,
) {
  require after.has_recorded_all(before, datagram)
  require every late in datagram { is_overruled(before, late, id, audience) }
  claim is_restricted(after, id, audience, time) == is_restricted(before, id, audience, time)
  decreases id.revision.number

  paragraph = filed(before, id) else return
  late_ruling_undoes_nothing(before, after, datagram, id, audience, time)
  prove every source in paragraph.sources {
    if source.revision.number < id.revision.number {
      is_restricted(after, source, audience, time) == is_restricted(before, source, audience, time)
    }
  } by {
    if source.revision.number < id.revision.number {
      late_ruling_changes_no_story(before, after, datagram, source, audience, time)
    }
  }
}

// **The last word.** If the desk's newest ruling on some matter stops a paragraph, then no story
// that draws on it may run. This holds whatever else has been saved, and in whatever order.
pub proof fn last_word_holds(
  state: State,
  chain: [ParagraphId],
  source: ParagraphId,
  number: Number,
  action: Action,
  audience: Audience,
  time: Moment,
) {
  require chain.has(source) and every i in 1..chain.size { draws_on(state, chain[i - 1], chain[i]) }
  require action_of(state, number, source, audience) == action
  require every later: Number {
    if later > number and action_of(state, later, source, audience) is some(other) {
      not is_about_the_same(other, action)
    }
  }

  require match action {
    :embargo(end) => time < end
    :withdraw => true
    :correct => source.revision.number < number
    else => false
  }

  claim is_restricted(state, chain[0], audience, time)

  if not is_restricted(state, chain[0], audience, time) {
    no_source_is_restricted(state, chain, audience, time)
  }
}

// **A paragraph's own hold.** Once the desk has embargoed or withdrawn a paragraph by name, no
// story that draws on it may run until the embargo is over, or the desk takes that back or rules
// on that matter for that paragraph again. It makes no difference what's ruled about the whole
// item, before or after.
pub proof fn own_hold_stands(
  state: State,
  chain: [ParagraphId],
  source: ParagraphId,
  number: Number,
  hold: Ruling,
  audience: Audience,
  time: Moment,
) {
  require chain.has(source) and every i in 1..chain.size { draws_on(state, chain[i - 1], chain[i]) }
  require state.uncancelled_ruling(source.revision.item, number) == hold
  require hold.paragraph == source.name and concerns(hold, source, audience)
  require hold.action is :withdraw or (hold.action is :embargo(end) and time < end)
  require every later: Number {
    if later > number and state.uncancelled_ruling(source.revision.item, later) is some(other) {
      other.paragraph != source.name
        or not concerns(other, source, audience)
        or not is_about_the_same(other.action, hold.action)
    }
  }

  claim is_restricted(state, chain[0], audience, time)

  if not is_restricted(state, chain[0], audience, time) {
    no_source_is_restricted(state, chain, audience, time)
  }
}

// **Order.** Two datagrams have the same effect whichever arrives first.
pub proof fn order_is_ignored(
  start: State,
  a: [Instruction],
  b: [Instruction],
  after_a: State,
  after_a_b: State,
  after_b: State,
  after_b_a: State,
  id: ParagraphId,
  audience: Audience,
  time: Moment,
) {
  require after_a.has_recorded_all(start, a) and after_a_b.has_recorded_all(after_a, b)
  require after_b.has_recorded_all(start, b) and after_b_a.has_recorded_all(after_b, a)
  claim is_restricted(after_a_b, id, audience, time) == is_restricted(after_b_a, id, audience, time)

  same_restrictions(after_a_b, after_b_a, id, audience, time)
}

// **Repeats.** Instructions that are already saved change nothing when they come again.
pub proof fn repeat_is_ignored(
  before: State,
  after: State,
  repeats: [Instruction],
  id: ParagraphId,
  audience: Audience,
  time: Moment,
) {
  require every repeat in repeats { before.instruction_at(repeat.place()) == repeat.order }
  require after.has_recorded_all(before, repeats)
  claim is_restricted(after, id, audience, time) == is_restricted(before, id, audience, time)

  same_restrictions(before, after, id, audience, time)
}

// Every save keeps this true, by State's rules.
spec fn keeps_revisions(before: State, after: State) -> Bool {
  every key: (Name, Number) {
    if before.revisions.row(key) is some(revision) { after.revisions.row(key) == revision }
  }
}

// **Runs.** No paragraph that a run keeps is restricted as it's recorded, whatever the desk has
// saved since it was judged.
pub proof fn recorded_run_is_clear(judged: State, saving: State, permit: Permit, name: Name) {
  spec id = ParagraphId { revision: permit.run.revision, name }

  require permit.is_founded(judged) and keeps_revisions(judged, saving) and permit.holds(saving)
  require filed(saving, id) is not none and not permit.without.has(name)

  claim not is_restricted(saving, id, permit.run.audience, permit.time)

  clear_while_basis_is(judged, saving, permit, id)
}

proof fn clear_while_basis_is(judged: State, saving: State, permit: Permit, id: ParagraphId) {
  require sources.rests_on(judged, id, permit.basis)
  require keeps_revisions(judged, saving) and permit.holds(saving)
  claim not is_restricted(saving, id, permit.run.audience, permit.time)
  decreases id.revision.number

  paragraph = filed(judged, id) else return
  prove every source in paragraph.sources {
    not is_restricted(saving, source, permit.run.audience, permit.time)
  } by {
    clear_while_basis_is(judged, saving, permit, source)
  }
}

// **Kill notices.** If a ruling stops part of a subject, then whatever draws on that is hit,
// however long the chain. And nothing is hit that could still run.
pub proof fn what_draws_on_it_is_hit(
  state: State,
  subject: Subject,
  chain: [ParagraphId],
  audience: Audience,
  time: Moment,
) {
  require every i in 1..chain.size {
    draws_on(state, chain[i - 1], chain[i])
      and chain[i].revision.number < chain[i - 1].revision.number
  }

  require chain.last() is some(source)
    and source.revision.item == subject.item
    and (subject.paragraph is none or subject.paragraph == source.name)
    and is_ruled_out(state, source, audience, time)
  claim promises.is_hit(state, subject, chain[0], audience, time)

  if chain.size > 1 {
    what_draws_on_it_is_hit(state, subject, chain[1..], audience, time)
  }
}

pub proof fn nothing_clear_is_hit(
  state: State,
  subject: Subject,
  id: ParagraphId,
  audience: Audience,
  time: Moment,
) {
  require not is_restricted(state, id, audience, time)
  claim not promises.is_hit(state, subject, id, audience, time)
  decreases id.revision.number

  paragraph = filed(state, id) else return
  prove every source in paragraph.sources {
    not promises.is_hit(state, subject, source, audience, time)
  } by {
    nothing_clear_is_hit(state, subject, source, audience, time)
  }
}

// Recording a run changes nothing about what's restricted.
pub proof fn run_changes_no_answer(
  before: State,
  after: State,
  run: RunId,
  without: Set<Name>,
  id: ParagraphId,
  audience: Audience,
  time: Moment,
) {
  require after.has_recorded_run(before, run, without)
  claim is_restricted(after, id, audience, time) == is_restricted(before, id, audience, time)

  same_restrictions(before, after, id, audience, time)
}

// Whether `flawless` is what `state` would be if the desk had never given a ruling at that place.
spec fn lacks_only(flawless: State, state: State, place: (Name, Number)) -> Bool {
  every key: (Name, Number) {
    flawless.revisions.row(key) == state.revisions.row(key)
      and flawless.cancellations.row(key) == state.cancellations.row(key)
      and flawless.rulings.row(key) == if key == place { none } else { state.rulings.row(key) }
  }
}

// **Cancellations.** After a CANCEL, what's restricted, the reasons that are true and what's hit
// are just as they would be if its ruling had never been given. If there's no such ruling, or it
// had been taken back already, then that means as they were.
pub proof fn cancel_undoes_just_its_ruling(
  before: State,
  after: State,
  flawless: State,
  cancel: Instruction,
  subject: Subject,
  id: ParagraphId,
  audience: Audience,
  time: Moment,
  bar: Bar,
) {
  require cancel.order is :cancel(number) and lacks_only(flawless, before, (cancel.item, number))
  require after.has_recorded_all(before, [cancel])
  claim is_restricted(after, id, audience, time) == is_restricted(flawless, id, audience, time)
  claim promises.has_bar(after, id, audience, bar) == promises.has_bar(flawless, id, audience, bar)
  claim promises.is_hit(after, subject, id, audience, time)
    == promises.is_hit(flawless, subject, id, audience, time)

  same_restrictions(after, flawless, id, audience, time)
  same_reasons(after, flawless, id, audience, bar)
  same_hits(after, flawless, subject, id, audience, time)
}

// A ruling that has been taken back changes nothing if it arrives late, or again.
pub proof fn cancelled_ruling_stays_cancelled(
  before: State,
  after: State,
  late: Instruction,
  id: ParagraphId,
  audience: Audience,
  time: Moment,
) {
  require late.order is :rule(_) and before.is_cancelled(late.item, late.number)
  require after.has_recorded_all(before, [late])
  claim is_restricted(after, id, audience, time) == is_restricted(before, id, audience, time)

  same_restrictions(before, after, id, audience, time)
}

// No story is cleared by a CANCEL, unless that names an embargo, a withdrawal or a correction.
pub proof fn cancel_frees_nothing_else(
  before: State,
  after: State,
  cancel: Instruction,
  id: ParagraphId,
  audience: Audience,
  time: Moment,
) {
  require cancel.order is :cancel(number)
    and before.rulings.row((cancel.item, number))?.action is none | some(:lift | :restore)
  require after.has_recorded_all(before, [cancel]) and is_restricted(before, id, audience, time)
  claim is_restricted(after, id, audience, time)
  decreases id.revision.number

  paragraph = filed(before, id) else return
  prove every source in paragraph.sources {
    if source.revision.number < id.revision.number
        and is_restricted(before, source, audience, time) {
      is_restricted(after, source, audience, time)
    }
  } by {
    cancel_frees_nothing_else(before, after, cancel, source, audience, time)
  }
}

// CANCELs leave every revision and every run just as it was.
pub proof fn cancels_keep_the_record(before: State, after: State, datagram: [Instruction]) {
  require every instruction in datagram { instruction.order is :cancel(_) }
  require after.has_recorded_all(before, datagram)
  claim every key: (Name, Number) { after.revisions.row(key) == before.revisions.row(key) }
  claim every run: RunId, name: Name { after.ran(run, name) == before.ran(run, name) }
}

// Whether they have the same revisions, and the same rulings for this audience.
spec fn look_alike(a: State, b: State, audience: Audience) -> Bool {
  (every key: (Name, Number) { a.revisions.row(key) == b.revisions.row(key) })
    and every number: Number, id: ParagraphId {
      ruling_of(a, number, id, audience) == ruling_of(b, number, id, audience)
    }
}

proof fn same_restrictions(a: State, b: State, id: ParagraphId, audience: Audience, time: Moment) {
  require look_alike(a, b, audience)
  claim is_restricted(a, id, audience, time) == is_restricted(b, id, audience, time)
  decreases id.revision.number

  paragraph = filed(a, id) else return
  prove every source in paragraph.sources {
    if source.revision.number < id.revision.number {
      is_restricted(a, source, audience, time) == is_restricted(b, source, audience, time)
    }
  } by {
    if source.revision.number < id.revision.number {
      same_restrictions(a, b, source, audience, time)
    }
  }
}

proof fn same_reasons(a: State, b: State, id: ParagraphId, audience: Audience, bar: Bar) {
  require look_alike(a, b, audience)
  claim promises.has_bar(a, id, audience, bar) == promises.has_bar(b, id, audience, bar)
  decreases id.revision.number

  paragraph = filed(a, id) else return
  prove every source in paragraph.sources {
    if source.revision.number < id.revision.number {
      promises.has_bar(a, source, audience, bar) == promises.has_bar(b, source, audience, bar)
    }
  } by {
    same_reasons(a, b, source, audience, bar)
  }
}

proof fn same_hits(
  a: State,
  b: State,
  subject: Subject,
  id: ParagraphId,
  audience: Audience,
  time: Moment,
) {
  require look_alike(a, b, audience)
  claim promises.is_hit(a, subject, id, audience, time)
    == promises.is_hit(b, subject, id, audience, time)
  decreases id.revision.number

  same_restrictions(a, b, id, audience, time)
  paragraph = filed(a, id) else return
  prove every source in paragraph.sources {
    if source.revision.number < id.revision.number {
      promises.is_hit(a, subject, source, audience, time)
        == promises.is_hit(b, subject, source, audience, time)
    }
  } by {
    same_hits(a, b, subject, source, audience, time)
  }
}
