// Tables that find instructions without a search through all the others. The store has indexes of
// its own, but on disk a proof can't know that they miss nothing.
part of state

// How far an index has got through the rows that were saved before it existed. Until it's finished,
// answers are worked out without it.
pub type Progress = not_begun | through((Name, Number)) | finished

// A change that builds an index handles about this many rows.
pub const batch_size = 5_000

fn Progress.last(self) -> (Name, Number)? {
  if self is :through(key) { key } else { none }
}

spec fn Progress.covers(self, key: (Name, Number)) -> Bool {
  match self {
    :not_begun => false
    :through(last) => key <= last
    :finished => true
  }
}

// Whether the indexes agree with the instructions, as far as they've got. Every save keeps this
// true, by State's rules.
pub spec fn State.is_sound(self) -> Bool {
  opaque

  (every key: (Name, Text, Number) {
    if @rulings_by_outlet.row(key) is some(ruling) { @rulings.row((key.0, key.2)) == ruling }
  })
    and every key: (Name, Number) {
      if @rulings.row(key) is some(ruling) and @rulings_indexed.covers(key) {
        @rulings_by_outlet.row(outlet_key(key, ruling)) == ruling
      }
    }
}

// A new store starts out that way, and so does one that was saved before there were indexes.
pub proof fn unindexed_state_is_sound(saved: State) {
  claim State {
    revisions: saved.revisions,
    rulings: saved.rulings,
    runs: saved.runs,
    cancellations: saved.cancellations,
  }.is_sound()
}

pub spec fn State.has_same_record(self, other: State) -> Bool {
  identical(@revisions, other.revisions)
    and identical(@rulings, other.rulings)
    and identical(@cancellations, other.cancellations)
    and identical(@runs, other.runs)
}

pub fn State.is_indexed(self) -> Bool { @rulings_indexed is :finished }

// Indexes up to `count` more of the older rows.
pub fn State.index_more(edit self, count: Size) {
  require count > 0
  claim @has_same_record(old self)
  claim if (old self).is_sound() { @is_sound() }

  if @rulings_indexed is :finished { return }

  var done = 0
  for row in @rulings.all().after(@rulings_indexed.last()) {
    invariant @has_same_record(old self)
    invariant if (old self).is_sound() { @is_sound() }
    invariant every key: (Name, Number) {
      if @rulings.row(key) is not none {
        @rulings_indexed.covers(key) != _rest.rows_left().has(key)
      }
    }

    if done == count { return }
    ruling = row.value()
    @rulings_by_outlet.put(outlet_key(row.key(), ruling), ruling)
    @rulings_indexed = :through(row.key())
    done += 1
  }

  @rulings_indexed = :finished
}

// ## Rulings by outlet

const every_outlet = "*"
const few = 3

fn outlet_key(key: (Name, Number), ruling: Ruling) -> (Name, Text, Number) {
  (key.0, if ruling.outlet is some(outlet) { outlet } else { every_outlet }, key.1)
}

// Returns the item's rulings that may concern the outlet, except those that have been taken back.
// Thousands of other outlets may have rulings of their own.
pub fn State.rulings_for(self, item: Name, outlet: Name) -> List<(Number, Ruling)> {
  claim if @is_sound() {
    (every (number, ruling) in result { @ruling(item, number) == ruling })
      and every number: Number {
        if @ruling(item, number) is some(ruling) and (ruling.outlet else outlet) == outlet {
          result.has((number, ruling))
        }
      }
  }

  if @rulings_indexed is not :finished { return @rulings_on(item) }
  if @rulings_if_few(item) is some(given) { return @without_slips(item, given) }

  @without_slips(item, @rulings_under(item, every_outlet) + @rulings_under(item, outlet))
}

// Most items have only a few, and then one search of the disk is quicker than two.
fn State.rulings_if_few(self, item: Name) -> List<(Number, Ruling)>? {
  claim if result is some(given) { @was_given_just(item, given) }

  var given = List<(Number, Ruling)>()
  for row in @rulings.all().under(item) {
    invariant every number: Number {
      if @rulings.row((item, number)) is some(ruling) {
        given.has((number, ruling)) or _rest.rows_left().has((item, number))
      }
    }

    if given.size == few { return none }
    given.push((row.key().1, row.value()))
  }

  given
}

fn State.rulings_under(self, item: Name, outlet: Text) -> List<(Number, Ruling)> {
  claim every (number, ruling) in result {
    @rulings_by_outlet.row((item, outlet, number)) == ruling
  }

  claim every number: Number {
    if @rulings_by_outlet.row((item, outlet, number)) is some(ruling) {
      result.has((number, ruling))
    }
  }

  @rulings_by_outlet.all().under((item, outlet)).to_list().map(((key, ruling)) => (key.2, ruling))
}
