// The saved data, which is every instruction that the desk has given, and every run. Instructions
// are only ever added, and each is keyed by its number, so their order of arrival makes no
// difference.
part indexes

import server/saved_state
import server/store
import ./items { Name, Number, ParagraphId, Revision, RevisionId }
import ./rulings { Ruling }
import ./runs { Run, RunId, RunKey }

pub data Instruction { number: Number, item: Name, order: Order }

// A cancellation has the number of the ruling that it takes back, which may not have arrived yet.
pub type Order = file(Revision) | rule(Ruling) | cancel(Number)

pub type State {
  pub readonly revisions: store.Table<(Name, Number), Revision, store.OnDisk> = store.Table(),
  pub readonly rulings: store.Table<(Name, Number), Ruling, store.OnDisk> = store.Table(),
  pub readonly runs: store.Table<RunKey, Run, store.OnDisk> = store.Table(),

  // These are few, and every answer looks for them, so they're held in memory as well as saved.
  pub readonly cancellations: store.Table<(Name, Number), Number, store.InMemory, ByRuling> =
    store.Table(),

  // The rest only repeats what's above, in other orders (indexes.stet).
  rulings_by_outlet: store.Table<(Name, Text, Number), Ruling, store.OnDisk> = store.Table(),
  rulings_indexed: Progress = :not_begun,
  pub readonly citations: store.Table<CitationKey, (), store.OnDisk> = store.Table(),
  revisions_indexed: Progress = :not_begun,
}

// Finds a cancellation by the ruling that it takes back.
pub data ByRuling { ruling: store.Index<(Name, Number)> }

pub ByRuling is store.Indexes<(Name, Number), Number> {
  fn add_keys(edit self, key: (Name, Number), taken_back: Number) {
    @ruling.add((key.0, taken_back))
  }
}

pub State is store.Tables

pub const database = saved_state.Database<State>.new()

pub fn State.new() -> State { State {} }

pub State is saved_state.Stored {
  fn rules(before: State, after: State, edit tx: saved_state.Tx) {
    revisions_are_fixed = after.revisions.all_old_rows(before.revisions, _ => false)
    kept_revisions_are_fixed =
      tx.keeps_rule("a revision is never changed or removed", revisions_are_fixed)
    proved require kept_revisions_are_fixed

    rulings_are_fixed = after.rulings.all_old_rows(before.rulings, _ => false)
    kept_rulings_are_fixed =
      tx.keeps_rule("a ruling is never changed or removed", rulings_are_fixed)
    proved require kept_rulings_are_fixed

    cancellations_are_fixed = after.cancellations.all_old_rows(before.cancellations, _ => false)
    kept_cancellations_are_fixed =
      tx.keeps_rule("a cancellation is never changed or removed", cancellations_are_fixed)
    proved require kept_cancellations_are_fixed

    runs_only_grow = after.runs.all_changes(before.runs, (_, old_run, new_run) => {
      was = old_run else return true
      new_run is some(run) and was.left_out.has_all(run.left_out) and run.added.has_all(was.added)
    })

    kept_runs_only_grow = tx.keeps_rule("no run or paragraph of one is removed", runs_only_grow)
    proved require kept_runs_only_grow

    // Checking this would take a read of every row, so unlike the rules above it's only proved.
    proved require if before.indexes_agree() { after.indexes_agree() }
  }
}

// ## Recording instructions

pub spec fn State.instruction_at(self, key: (Name, Number)) -> Order? {
  if @revisions.row(key) is some(revision) { return :file(revision) }
  if @rulings.row(key) is some(ruling) { return :rule(ruling) }
  if @cancellations.row(key) is some(number) { :cancel(number) } else { none }
}

spec fn State.has_at_most_one_at(self, place: (Name, Number)) -> Bool {
  (@revisions.row(place) is none or @rulings.row(place) is none)
    and (@revisions.row(place) is none or @cancellations.row(place) is none)
    and (@rulings.row(place) is none or @cancellations.row(place) is none)
}

pub spec fn State.is_same_at(self, other: State, place: (Name, Number)) -> Bool {
  @revisions.row(place) == other.revisions.row(place)
    and @rulings.row(place) == other.rulings.row(place)
    and @cancellations.row(place) == other.cancellations.row(place)
}

// Whether this is `before` with the instruction in its place, and nothing else added or changed.
spec fn State.has_recorded(self, before: State, instruction: Instruction) -> Bool {
  place = (instruction.item, instruction.number)
  @instruction_at(place) == instruction.order
    and @revisions.differs_only_at(before.revisions, place)
    and @rulings.differs_only_at(before.rulings, place)
    and @cancellations.differs_only_at(before.cancellations, place)
    and identical(@runs, before.runs)
    and if before.instruction_at(place) is none {
      @has_at_most_one_at(place)
    } else {
      @is_same_at(before, place)
    }
}

// Adds an instruction, unless it's a repeat. Returns false, and changes nothing, if a different one
// has its place.
fn State.record(edit self, instruction: Instruction) -> Bool {
  spec previous = old @instruction_at((instruction.item, instruction.number))

  claim result == (previous is none or previous == instruction.order)
  claim if result { @has_recorded(old self, instruction) } else { identical(self, old self) }
  claim if (old self).indexes_agree() { @indexes_agree() }

  key = (instruction.item, instruction.number)
  order = instruction.order
  if @revisions.get(key) is some(saved) { return order == :file(saved) }
  if @rulings.get(key) is some(saved) { return order == :rule(saved) }
  if @cancellations.get(key) is some(saved) { return order == :cancel(saved) }

  match order {
    :file(revision) => {
      @revisions.insert(key, revision)
      _ = add_citations(edit @citations, RevisionId.of_key(key), revision)
    }
    :rule(ruling) => {
      @rulings.insert(key, ruling)
      @rulings_by_outlet.put(outlet_key(key, ruling), ruling)
    }
    :cancel(number) => @cancellations.insert(key, number)
  }

  true
}

pub spec fn Instruction.place(self) -> (Name, Number) { (@item, @number) }

// Whether this is `before` with each of the instructions in its place, and nothing else added or
// changed.
pub spec fn State.has_recorded_all(self, before: State, instructions: [Instruction]) -> Bool {
  (every each in instructions { @instruction_at(each.place()) == each.order })
    and identical(@runs, before.runs)
    and every place: (Name, Number) {
      if before.instruction_at(place) is none
          and any each in instructions { each.place() == place } {
        @has_at_most_one_at(place)
      } else {
        @is_same_at(before, place)
      }
    }
}

// Whether a different instruction has its place, either here or among the `earlier` ones.
spec fn State.conflicts_with(self, earlier: [Instruction], instruction: Instruction) -> Bool {
  (@instruction_at(instruction.place()) is some(order) and order != instruction.order)
    or any each in earlier {
      each.place() == instruction.place() and each.order != instruction.order
    }
}

// The position of an instruction that couldn't be recorded.
pub data Conflict { index: Size }

// Records a datagram's instructions. It fails only at a real conflict, and the caller then has to
// discard the change.
pub fn State.record_all(edit self, instructions: [Instruction]) fails Conflict {
  claim if succeeds { @has_recorded_all(old self, instructions) }
  claim if (old self).indexes_agree() { @indexes_agree() }
  claim if fails Conflict { index } {
    index < instructions.size
      and (old self).conflicts_with(instructions[..index], instructions[index])
  }

  for index, instruction in instructions {
    invariant @has_recorded_all(old self, instructions[..index])

    if not @record(instruction) { fail Conflict { index } }
  }
}

// ## Revisions

pub fn State.revision(self, id: RevisionId) -> Revision? {
  claim result == @revisions.row(id.key())

  @revisions.get(id.key())
}

pub fn State.latest_number(self, item: Name) -> Number? {
  claim if result is some(latest) { @revisions.row((item, latest)) is not none }
  claim every number: Number {
    if @revisions.row((item, number)) is not none { result is some(latest) and number <= latest }
  }

  var newest_first = @revisions.all().under(item).reversed()
  (try newest_first.next()).key().1
}

// ## Rulings and cancellations
// A ruling stays *saved* for good. It's *uncancelled* until the desk takes it back, and only the
// uncancelled ones count in an answer.

pub spec fn State.is_cancelled(self, item: Name, number: Number) -> Bool {
  any other: Number { @cancellations.row((item, other)) == number }
}

pub spec fn State.uncancelled_ruling(self, item: Name, number: Number) -> Ruling? {
  if @is_cancelled(item, number) { none } else { @rulings.row((item, number)) }
}

// Whether these are all of the item's uncancelled rulings, and no others.
pub spec fn State.are_uncancelled_rulings(self, item: Name, rulings: [(Number, Ruling)]) -> Bool {
  (every (number, ruling) in rulings { @uncancelled_ruling(item, number) == ruling })
    and every number: Number {
      if @uncancelled_ruling(item, number) is some(ruling) { rulings.has((number, ruling)) }
    }
}

pub fn State.uncancelled_rulings(self, item: Name) -> List<(Number, Ruling)> {
  claim @are_uncancelled_rulings(item, result)

  @without_cancelled(item, @saved_rulings(item))
}

// Whether these are all of the item's saved rulings, and no others.
spec fn State.are_saved_rulings(self, item: Name, saved: [(Number, Ruling)]) -> Bool {
  (every (number, ruling) in saved { @rulings.row((item, number)) == ruling })
    and every number: Number {
      if @rulings.row((item, number)) is some(ruling) { saved.has((number, ruling)) }
    }
}

fn State.saved_rulings(self, item: Name) -> List<(Number, Ruling)> {
  claim @are_saved_rulings(item, result)

  @rulings.all().under(item).to_list().map(((key, ruling)) => (key.1, ruling))
}

fn State.without_cancelled(
  self,
  item: Name,
  take saved: List<(Number, Ruling)>,
) -> List<(Number, Ruling)> {
  claim every each: (Number, Ruling) {
    result.has(each) == ((old saved).has(each) and not @is_cancelled(item, each.0))
  }

  saved.retain(((number, _)) => not @has_cancellation_of(item, number))
  saved
}

fn State.has_cancellation_of(self, item: Name, number: Number) -> Bool {
  claim result == @is_cancelled(item, number)

  @cancellations.count_by(it => it.ruling, (item, number)) > 0
}

// ## Runs

// Whether the run is on file, with this paragraph among those that ran. It spells out the key,
// so that a mistake in `RunId.key` would fail a proof.
pub spec fn State.ran(self, id: RunId, paragraph: Name) -> Bool {
  @runs.row((id.revision.item, id.revision.number, id.audience.region, id.audience.outlet))
      is some(run)
    and (not run.left_out.has(paragraph) or run.added.has(paragraph))
}

// Whether this is `before` with those paragraphs of the run added, and nothing else changed.
pub spec fn State.has_recorded_run(self, before: State, id: RunId, without: Set<Name>) -> Bool {
  identical(@revisions, before.revisions)
    and identical(@rulings, before.rulings)
    and identical(@cancellations, before.cancellations)
    and every other: RunId, name: Name {
      @ran(other, name) == (before.ran(other, name) or (other == id and not without.has(name)))
    }
}

// Records that every paragraph ran but those in `without`.
pub fn State.record_run(edit self, id: RunId, without: Set<Name>) {
  claim @has_recorded_run(old self, id, without)
  claim if (old self).indexes_agree() { @indexes_agree() }

  run = @runs.get(id.key()) else return @runs.insert(id.key(), Run { left_out: without })
  additions = run.additions(without)
  if not additions.is_empty() {
    @runs.put(id.key(), Run { ..run, added: run.added.union(additions) })
  }
}
