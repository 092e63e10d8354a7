// Picks out the rulings on an item that still stand, and says what they mean for a paragraph.
import ./items { Name, Number, ParagraphId }
import ./rulings { Audience, Restriction, Ruling, Topic }
import ./state { State }

// A topic, for one paragraph or else for the whole item.
data Matter { paragraph: Name?, topic: Topic }

// The newest ruling on each matter, of those on one item that reach one audience. An item may have
// thousands of rulings and of revisions, so a paragraph's are looked up and not searched for.
pub type Standing { newest: Map<Matter, (Number, Ruling)> = Map() }

fn matter_of(ruling: Ruling) -> Matter {
  Matter { paragraph: ruling.paragraph, topic: ruling.action.topic() }
}

fn reaches(ruling: Ruling, audience: Audience) -> Bool {
  (ruling.region is none or ruling.region == audience.region)
    and (ruling.outlet is none or ruling.outlet == audience.outlet)
}

pub spec fn Standing.agrees_with(self, state: State, item: Name, audience: Audience) -> Bool {
  (every matter, entry in @newest {
    state.rulings.row((item, entry.0)) == entry.1
      and reaches(entry.1, audience)
      and matter_of(entry.1) == matter
  })
    and every number: Number {
      if state.rulings.row((item, number)) is some(ruling) and reaches(ruling, audience) {
        @newest.get(matter_of(ruling)) is some((highest, _)) and number <= highest
      }
    }
}

pub fn Standing.read(state: State, item: Name, audience: Audience) -> Standing {
  claim result.agrees_with(state, item, audience)

  all = state.rulings_on(item)
  var newest = Map<Matter, (Number, Ruling)>()
  for done, (number, ruling) in all {
    invariant every (earlier, other) in all[..done] {
      if reaches(other, audience) {
        newest.get(matter_of(other)) is some((highest, _)) and earlier <= highest
      }
    }

    if not reaches(ruling, audience) { continue }
    matter = matter_of(ruling)
    if newest.get(matter) is some((highest, _)) and highest > number { continue }
    newest[matter] = (number, ruling)
  }

  Standing { newest }
}

// Returns the newest ruling on this topic that covers the paragraph.
fn Standing.on(self, topic: Topic, paragraph: Name) -> (Number, Ruling)? {
  narrow = @newest.get(Matter { paragraph, topic })
  wide = @newest.get(Matter { paragraph: none, topic }) else return narrow
  if narrow is some((number, _)) and number > wide.0 { narrow } else { wide }
}

// Returns what the rulings put on one paragraph, leaving its sources aside.
pub fn Standing.restriction_on(self, id: ParagraphId) -> Restriction {
  if @on(:withdrawal, id.name) is some((_, ruling)) and ruling.action is :withdraw {
    return :barred(:withdrawn)
  }

  if @on(:correction, id.name) is some((number, _)) and number > id.revision.number {
    return :barred(:corrected)
  }

  if @on(:embargo, id.name) is some((_, ruling)) and ruling.action is :embargo(end) {
    return :until(end)
  }

  :free
}
