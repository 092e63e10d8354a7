// What the desk has ruled about an item, and what that means for one of its paragraphs.
import ./items { Name, Number }

// Who wants to publish, and where.
pub data Audience { region: Name, outlet: Name }

pub type Action = embargo(Moment) | lift

// A ruling applies to every revision of its item. A field that's none covers every paragraph,
// region or outlet.
pub data Ruling { paragraph: Name?, region: Name?, outlet: Name?, action: Action }

// Why a paragraph can't run however long it waits.
pub type Bar =
  | missing  // It draws on a paragraph that the server hasn't been told of.

pub type Restriction = free | until(Moment) | barred(Bar)

// An embargo is over at the moment that it names.
pub fn Restriction.applies_at(self, time: Moment) -> Bool {
  match self {
    :free => false
    :until(end) => time < end
    :barred(_) => true
  }
}

// Returns whichever lasts longer.
pub fn stricter(a: Restriction, b: Restriction) -> Restriction {
  match (a, b) {
    (:until(a_end), :until(b_end)) => :until(max(a_end, b_end))
    (:barred(_), _) | (_, :free) => a
    (_, :barred(_)) | (:free, _) => b
  }
}

fn Ruling.covers(self, paragraph: Name, audience: Audience) -> Bool {
  (@paragraph is none or @paragraph == paragraph)
    and (@region is none or @region == audience.region)
    and (@outlet is none or @outlet == audience.outlet)
}

// Returns what an item's rulings put on one paragraph, leaving its sources aside.
pub fn restriction_on(
  rulings: [(Number, Ruling)],
  paragraph: Name,
  audience: Audience,
) -> Restriction {
  var restriction = Restriction.free, newest = 0
  for (number, ruling) in rulings {
    if number < newest or not ruling.covers(paragraph, audience) { continue }
    newest = number
    restriction = match ruling.action {
      :embargo(end) => :until(end)
      :lift => :free
    }
  }

  restriction
}
