// What the desk has ruled about an item, and what that means for one of its paragraphs.
import ./items { Name, Number, ParagraphId }

// Who wants to publish, and where.
pub data Audience { region: Name, outlet: Name }

pub type Action =
  | embargo(Moment)
  | lift
  | withdraw
  | restore
  | correct  // The text in the revisions before this ruling is wrong.

// A ruling overrides only older ones on the same topic, so a lift never undoes a withdrawal.
pub type Topic = embargo | withdrawal | correction

pub fn Action.topic(self) -> Topic {
  match self {
    :embargo(_) | :lift => :embargo
    :withdraw | :restore => :withdrawal
    :correct => :correction
  }
}

// A ruling applies to every revision of its item, unless it's a correction. A field that's none
// covers every paragraph, region or outlet.
pub data Ruling { paragraph: Name?, region: Name?, outlet: Name?, action: Action }

// Why a paragraph can't run however long it waits.
pub type Bar =
  | withdrawn  // It, or something that it draws on, has been withdrawn.
  | corrected  // It, or something that it draws on, has been corrected since.
  | missing    // It draws on a paragraph that the server hasn't been told of.

pub type Restriction = free | until(Moment) | barred(Bar)

// An embargo is over at the moment that it names.
pub fn Restriction.applies_at(self, time: Moment) -> Bool {
  claim result == (self is :barred(_) or (self is :until(end) and time < end))

  match self {
    :free => false
    :until(end) => time < end
    :barred(_) => true
  }
}

// Returns whichever lasts longer.
pub fn stricter(a: Restriction, b: Restriction) -> Restriction {
  claim every time: Moment {
    result.applies_at(time) == (a.applies_at(time) or b.applies_at(time))
  }

  match (a, b) {
    (:until(a_end), :until(b_end)) => :until(max(a_end, b_end))
    (:barred(_), _) | (_, :free) => a
    (_, :barred(_)) | (:free, _) => b
  }
}

fn Ruling.covers(self, paragraph: Name, audience: Audience) -> Bool {
  (@paragraph is none or @paragraph == paragraph)
    and (@region is none or @region == audience.region)
    and (@outlet is none or @outlet == audience.outlet)
}

// Returns the ruling on this topic with the highest number, of those that cover the paragraph.
fn newest(
  rulings: [(Number, Ruling)],
  topic: Topic,
  paragraph: Name,
  audience: Audience,
) -> (Number, Ruling)? {
  claim if result is some((number, ruling)) {
    rulings.has((number, ruling))
      and ruling.action.topic() == topic
      and ruling.covers(paragraph, audience)
  }

  claim every (number, ruling) in rulings {
    if ruling.action.topic() == topic and ruling.covers(paragraph, audience) {
      result is some((highest, _)) and number <= highest
    }
  }

  rulings
    .filter(((_, ruling)) => ruling.action.topic() == topic and ruling.covers(paragraph, audience))
    .max_by(((number, _)) => number)
}

// Returns what an item's rulings put on one paragraph, leaving its sources aside.
pub fn restriction_on(
  rulings: [(Number, Ruling)],
  paragraph: ParagraphId,
  audience: Audience,
) -> Restriction {
  if newest(rulings, :withdrawal, paragraph.name, audience) is some((_, ruling))
      and ruling.action is :withdraw {
    return :barred(:withdrawn)
  }

  if newest(rulings, :correction, paragraph.name, audience) is some((number, _))
      and number > paragraph.revision.number {
    return :barred(:corrected)
  }

  if newest(rulings, :embargo, paragraph.name, audience) is some((_, ruling))
      and ruling.action is :embargo(end) {
    return :until(end)
  }

  :free
}
