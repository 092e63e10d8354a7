// What the desk can rule about an item, and how that can restrict a paragraph.
import ./items { Name }

// Who wants to publish, and where.
pub data Audience { region: Name, outlet: Name }

pub type Action =
  | embargo(Moment)
  | lift
  | withdraw
  | restore
  | correct  // The text in the revisions before this ruling is wrong.

// A ruling overrides only older ones on the same topic, so a lift never undoes a withdrawal.
pub type Topic = embargo | withdrawal | correction

pub fn Action.topic(self) -> Topic {
  match self {
    :embargo(_) | :lift => :embargo
    :withdraw | :restore => :withdrawal
    :correct => :correction
  }
}

// A ruling applies to every revision of its item, unless it's a correction. A field that's none
// covers every paragraph, region or outlet.
pub data Ruling { paragraph: Name?, region: Name?, outlet: Name?, action: Action }

// Why a paragraph can't run however long it waits.
pub type Bar =
  | withdrawn  // It, or something that it draws on, has been withdrawn.
  | corrected  // It, or something that it draws on, has been corrected since.
  | missing    // It draws on a paragraph that the server hasn't been told of.

pub type Restriction = free | until(Moment) | barred(Bar)

// An embargo is over at the moment that it names.
pub fn Restriction.applies_at(self, time: Moment) -> Bool {
  claim result == (self is :barred(_) or (self is :until(end) and time < end))

  match self {
    :free => false
    :until(end) => time < end
    :barred(_) => true
  }
}

// Returns whichever lasts longer.
pub fn stricter(a: Restriction, b: Restriction) -> Restriction {
  claim every time: Moment {
    result.applies_at(time) == (a.applies_at(time) or b.applies_at(time))
  }

  claim result == a or result == b

  match (a, b) {
    (:until(a_end), :until(b_end)) => :until(max(a_end, b_end))
    (:barred(_), _) | (_, :free) => a
    (_, :barred(_)) | (:free, _) => b
  }
}
