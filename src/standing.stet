// Picks out the rulings on an item that still stand, and says what they mean for a paragraph.
import ./items { Name, Number, ParagraphId }
import ./rulings { Audience, Restriction, Ruling, Topic, stricter }
import ./state { State }

// A topic, for one paragraph or else for the whole item.
data Matter { paragraph: Name?, topic: Topic }

// The newest ruling on each matter, of those on one item that reach one audience. An item may have
// thousands of rulings and of revisions, so a paragraph's are looked up and not searched for.
pub type Standing { newest: Map<Matter, (Number, Ruling)> = Map() }

fn matter_of(ruling: Ruling) -> Matter {
  Matter { paragraph: ruling.paragraph, topic: ruling.action.topic() }
}

fn reaches(ruling: Ruling, audience: Audience) -> Bool {
  (ruling.region is none or ruling.region == audience.region)
    and (ruling.outlet is none or ruling.outlet == audience.outlet)
}

pub spec fn Standing.agrees_with(self, state: State, item: Name, audience: Audience) -> Bool {
  (every matter, entry in @newest {
    state.rulings.row((item, entry.0)) == entry.1
      and reaches(entry.1, audience)
      and matter_of(entry.1) == matter
  })
    and every number: Number {
      if state.rulings.row((item, number)) is some(ruling) and reaches(ruling, audience) {
        @newest.get(matter_of(ruling)) is some((highest, _)) and number <= highest
      }
    }
}

pub fn Standing.read(state: State, item: Name, audience: Audience) -> Standing {
  claim result.agrees_with(state, item, audience)

  all = state.rulings_on(item)
  var standing = Standing.new()
  for done, (number, ruling) in all {
    invariant every (earlier, other) in all[..done] {
      if reaches(other, audience) {
        standing.newest.get(matter_of(other)) is some((highest, _)) and earlier <= highest
      }
    }

    if reaches(ruling, audience) { standing.add(number, ruling) }
  }

  standing
}

pub fn Standing.new() -> Standing { Standing {} }

// Keeps the ruling, unless there's a newer one on its matter.
pub fn Standing.add(edit self, number: Number, ruling: Ruling) {
  matter = matter_of(ruling)
  if @newest.get(matter) is some((highest, _)) and highest > number { return }
  @newest[matter] = (number, ruling)
}

// Adds those of the other's rulings that are about this paragraph or its whole item.
pub fn Standing.add_from(edit self, other: Standing, name: Name) {
  for topic in Topic.all {
    for paragraph in [some(name), none] {
      if other.newest.get(Matter { paragraph, topic }) is some((number, ruling)) {
        @add(number, ruling)
      }
    }
  }
}

fn effect_of(number: Number, ruling: Ruling, id: ParagraphId) -> Restriction {
  match ruling.action {
    :embargo(end) => :until(end)
    :withdraw => :barred(:withdrawn)
    :correct => if number > id.revision.number { :barred(:corrected) } else { :free }
    :lift | :restore => :free
  }
}

// The paragraph's own ruling always applies. So does its item's, unless the paragraph's is newer.
fn Standing.on(self, topic: Topic, id: ParagraphId) -> Restriction {
  narrow = @newest.get(Matter { paragraph: id.name, topic })
  own = if narrow is some((number, ruling)) { effect_of(number, ruling, id) } else { :free }
  (wide_number, wide) = @newest.get(Matter { paragraph: none, topic }) else return own
  if narrow is some((number, _)) and number > wide_number { return own }
  stricter(own, effect_of(wide_number, wide, id))
}

// Returns what the rulings put on one paragraph, leaving its sources aside.
pub fn Standing.restriction_on(self, id: ParagraphId) -> Restriction {
  stricter(@on(:withdrawal, id), stricter(@on(:correction, id), @on(:embargo, id)))
}
