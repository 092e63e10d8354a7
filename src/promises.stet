// Says what "restricted" means, in terms of the saved instructions alone. The claims on the code
// are made in these terms, so nothing here may call the code that works out an answer.
import ./items { Name, Number, Paragraph, ParagraphId, Subject }
import ./rulings { Action, Audience, Bar, Ruling }
import ./state { State }

pub spec fn concerns(ruling: Ruling, id: ParagraphId, audience: Audience) -> Bool {
  (ruling.paragraph else id.name) == id.name
    and (ruling.region else audience.region) == audience.region
    and (ruling.outlet else audience.outlet) == audience.outlet
}

// The desk's instruction with this number, if it's a ruling on the paragraph for this audience, and
// hasn't been taken back.
pub spec fn ruling_of(
  state: State,
  number: Number,
  id: ParagraphId,
  audience: Audience,
) -> Ruling? {
  ruling = state.uncancelled_ruling(id.revision.item, number) else return none
  if concerns(ruling, id, audience) { ruling } else { none }
}

pub spec fn action_of(
  state: State,
  number: Number,
  id: ParagraphId,
  audience: Audience,
) -> Action? {
  ruling_of(state, number, id, audience)?.action
}

// Whether a newer ruling on the same matter takes the place of an older one, for a paragraph that
// both concern. A ruling on the whole item never replaces one that names the paragraph.
pub spec fn can_replace(newer: Ruling, older: Ruling) -> Bool {
  newer.paragraph is not none or older.paragraph is none
}

pub spec fn is_embargoed(state: State, id: ParagraphId, audience: Audience, time: Moment) -> Bool {
  any number: Number {
    ruling_of(state, number, id, audience) is some(ruling)
      and ruling.action is :embargo(end)
      and time < end
      and every later: Number {
        if later > number and ruling_of(state, later, id, audience) is some(newer) {
          not (newer.action is :embargo(_) | :lift and can_replace(newer, ruling))
        }
      }
  }
}

pub spec fn is_withdrawn(state: State, id: ParagraphId, audience: Audience) -> Bool {
  any number: Number { is_standing_withdrawal(state, number, id, audience) }
}

pub spec fn is_standing_withdrawal(
  state: State,
  number: Number,
  id: ParagraphId,
  audience: Audience,
) -> Bool {
  ruling_of(state, number, id, audience) is some(ruling)
    and ruling.action is :withdraw
    and every later: Number {
      if later > number and ruling_of(state, later, id, audience) is some(newer) {
        not (newer.action is :restore and can_replace(newer, ruling))
      }
    }
}

pub spec fn is_corrected(state: State, id: ParagraphId, audience: Audience) -> Bool {
  any number: Number {
    number > id.revision.number and action_of(state, number, id, audience) is some(:correct)
  }
}

pub spec fn is_ruled_out(state: State, id: ParagraphId, audience: Audience, time: Moment) -> Bool {
  is_embargoed(state, id, audience, time)
    or is_withdrawn(state, id, audience)
    or is_corrected(state, id, audience)
}

// Any ruling that stops a paragraph in one revision stops it in the older ones too.
pub proof fn older_is_ruled_out(
  state: State,
  older: ParagraphId,
  id: ParagraphId,
  audience: Audience,
  time: Moment,
) {
  require older.name == id.name and older.revision.item == id.revision.item
  require older.revision.number <= id.revision.number
  claim if is_ruled_out(state, id, audience, time) { is_ruled_out(state, older, audience, time) }
}

// It spells out the key, so that a mistake in `RevisionId.key` would fail a proof.
pub spec fn filed(state: State, id: ParagraphId) -> Paragraph? {
  revision = state.revisions.row((id.revision.item, id.revision.number)) else return none
  named(revision.paragraphs, id.name)
}

pub spec fn named(paragraphs: [Paragraph], name: Name) -> Paragraph? {
  at = paragraphs.find_where(paragraph => paragraph.name == name) else return none
  paragraphs[at]
}

// A paragraph is restricted if it's unknown, if a ruling stops it, or if a source is restricted.
pub spec fn is_restricted(state: State, id: ParagraphId, audience: Audience, time: Moment) -> Bool {
  decreases id.revision.number

  paragraph = filed(state, id) else return true
  is_ruled_out(state, id, audience, time) or any source in paragraph.sources {
    source.revision.number >= id.revision.number or is_restricted(state, source, audience, time)
  }
}

// Whether the reason is true of the paragraph itself.
pub spec fn has_own_bar(state: State, id: ParagraphId, audience: Audience, bar: Bar) -> Bool {
  match bar {
    :withdrawn => is_withdrawn(state, id, audience)
    :corrected => is_corrected(state, id, audience)
    :missing => filed(state, id) is none
  }
}

// Whether the reason is true of the paragraph, or of something that it draws on.
pub spec fn has_bar(state: State, id: ParagraphId, audience: Audience, bar: Bar) -> Bool {
  decreases id.revision.number

  if has_own_bar(state, id, audience, bar) { return true }
  paragraph = filed(state, id) else return false
  any source in paragraph.sources {
    source.revision.number < id.revision.number and has_bar(state, source, audience, bar)
  }
}

pub spec fn is_part_of(subject: Subject, id: ParagraphId) -> Bool {
  id.revision.item == subject.item and (subject.paragraph else id.name) == id.name
}

// A paragraph is hit if it is, or draws on, a paragraph of the subject that's restricted.
pub spec fn is_hit(
  state: State,
  subject: Subject,
  id: ParagraphId,
  audience: Audience,
  time: Moment,
) -> Bool {
  decreases id.revision.number

  if is_part_of(subject, id) and is_restricted(state, id, audience, time) { return true }
  paragraph = filed(state, id) else return false
  any source in paragraph.sources {
    source.revision.number < id.revision.number and is_hit(state, subject, source, audience, time)
  }
}
