// Picks out the rulings on an item that still stand, and says what they mean for a paragraph.
import ./items { Name, Number, ParagraphId }
import ./promises
import ./rulings { Audience, Restriction, Ruling, Topic, stricter }
import ./state { State }

// A topic, for one paragraph or else for the whole item.
pub data Matter { paragraph: Name?, topic: Topic }

// The newest ruling on each matter, of those on one item that reach one audience. An item may have
// thousands of rulings and of revisions, so a paragraph's are looked up and not searched for.
pub type Standing { pub readonly newest: Map<Matter, (Number, Ruling)> = Map() }

pub fn matter_of(ruling: Ruling) -> Matter {
  Matter { paragraph: ruling.paragraph, topic: ruling.action.topic() }
}

pub fn reaches(ruling: Ruling, audience: Audience) -> Bool {
  (ruling.region is none or ruling.region == audience.region)
    and (ruling.outlet is none or ruling.outlet == audience.outlet)
}

pub spec fn Standing.agrees_with(self, state: State, item: Name, audience: Audience) -> Bool {
  (every matter, entry in @newest {
    state.uncancelled_ruling(item, entry.0) == entry.1
      and reaches(entry.1, audience)
      and matter_of(entry.1) == matter
  })
    and every number: Number {
      if state.uncancelled_ruling(item, number) is some(ruling) and reaches(ruling, audience) {
        @newest.get(matter_of(ruling)) is some((highest, _)) and number <= highest
      }
    }
}

pub fn Standing.read(state: State, item: Name, audience: Audience) -> Standing {
  claim if state.indexes_agree() { result.agrees_with(state, item, audience) }

  all = state.uncancelled_rulings_for_outlet(item, audience.outlet)
  var standing = Standing.new()
  for done, (number, ruling) in all {
    invariant every (earlier, other) in all[..done] {
      if reaches(other, audience) {
        standing.newest.get(matter_of(other)) is some((highest, _)) and earlier <= highest
      }
    }

    if reaches(ruling, audience) { standing.add(number, ruling) }
  }

  standing
}

pub fn Standing.new() -> Standing { Standing {} }

// Whether it has a ruling on the matter that's at least this new.
pub spec fn Standing.is_up_to(self, matter: Matter, number: Number) -> Bool {
  @newest.get(matter) is some((highest, _)) and number <= highest
}

// Keeps the ruling, unless there's a newer one on its matter.
pub fn Standing.add(edit self, number: Number, ruling: Ruling) {
  matter = matter_of(ruling)
  if @newest.get(matter) is some((highest, _)) and highest > number { return }
  @newest[matter] = (number, ruling)
}

// Adds those of the other's rulings that are about this paragraph or its whole item.
pub fn Standing.add_from(edit self, other: Standing, name: Name) {
  claim every matter, entry in @newest {
    (old @newest).get(matter) == entry
      or (matter_of(entry.1) == matter and any _, added in other.newest { added == entry })
  }

  claim every matter, entry in old @newest { @is_up_to(matter, entry.0) }
  claim every matter, entry in other.newest {
    if (matter.paragraph else name) == name { @is_up_to(matter_of(entry.1), entry.0) }
  }

  for done, topic in Topic.all {
    invariant every matter, entry in other.newest {
      if (matter.paragraph else name) == name and Topic.all[..done].has(matter.topic) {
        @is_up_to(matter_of(entry.1), entry.0)
      }
    }

    if other.newest.get(Matter { paragraph: name, topic }) is some((number, own)) {
      @add(number, own)
    }

    if other.newest.get(Matter { paragraph: none, topic }) is some((number, wide)) {
      @add(number, wide)
    }
  }
}

fn effect_of(number: Number, ruling: Ruling, id: ParagraphId) -> Restriction {
  match ruling.action {
    :embargo(end) => :until(end)
    :withdraw => :barred(:withdrawn)
    :correct => if number > id.revision.number { :barred(:corrected) } else { :free }
    :lift | :restore => :free
  }
}

// The paragraph's own ruling always applies. So does its item's, unless the paragraph's is newer.
fn Standing.on(self, topic: Topic, id: ParagraphId) -> Restriction {
  narrow = @newest.get(Matter { paragraph: id.name, topic })
  own = if narrow is some((number, ruling)) { effect_of(number, ruling, id) } else { :free }
  (wide_number, wide) = @newest.get(Matter { paragraph: none, topic }) else return own
  if narrow is some((number, _)) and number > wide_number { return own }
  stricter(own, effect_of(wide_number, wide, id))
}

// Returns what the rulings put on one paragraph, leaving its sources aside.
pub fn Standing.restriction_on(self, id: ParagraphId) -> Restriction {
  stricter(@on(:withdrawal, id), stricter(@on(:correction, id), @on(:embargo, id)))
}

// Like `agrees_with`, but it may lack the rulings on the item's other paragraphs.
pub spec fn Standing.agrees_on(self, state: State, id: ParagraphId, audience: Audience) -> Bool {
  (every matter, entry in @newest {
    state.uncancelled_ruling(id.revision.item, entry.0) == entry.1
      and reaches(entry.1, audience)
      and matter_of(entry.1) == matter
  })
    and every number: Number {
      if promises.ruling_of(state, number, id, audience) is some(ruling) {
        @is_up_to(matter_of(ruling), number)
      }
    }
}

// Whether it's just what the rulings put on the paragraph itself, and any reason in it is true.
pub spec fn is_own(
  restriction: Restriction,
  state: State,
  id: ParagraphId,
  audience: Audience,
) -> Bool {
  (if restriction is :barred(bar) { promises.has_own_bar(state, id, audience, bar) })
    and every time: Moment {
      restriction.applies_at(time) == promises.is_ruled_out(state, id, audience, time)
    }
}

pub proof fn restriction_is_own(
  standing: Standing,
  state: State,
  id: ParagraphId,
  audience: Audience,
) {
  require standing.agrees_on(state, id, audience)
  claim is_own(standing.restriction_on(id), state, id, audience)
}
