// The saved data, which is every instruction that the desk has given. Rows are only ever added, and
// each is keyed by its number, so the order in which they arrive makes no difference.
import server/saved_state
import server/store
import ./items { Name, Number, Revision, RevisionId }
import ./rulings { Ruling }

pub data Instruction { number: Number, item: Name, order: Order }

pub type Order = file(Revision) | rule(Ruling)

pub type State {
  pub readonly revisions: store.Table<(Name, Number), Revision, store.OnDisk> = store.Table(),
  pub readonly rulings: store.Table<(Name, Number), Ruling, store.OnDisk> = store.Table(),
}

pub State is store.Tables

pub const database = saved_state.Database<State>.new()

pub fn State.new() -> State { State {} }

pub State is saved_state.Stored {
  fn rules(before: State, after: State, edit tx: saved_state.Tx) {
    revisions_are_fixed = after.revisions.all_old_rows(before.revisions, _ => false)
    tx.guard_rule("a revision is never changed or removed", revisions_are_fixed)

    rulings_are_fixed = after.rulings.all_old_rows(before.rulings, _ => false)
    tx.guard_rule("a ruling is never changed or removed", rulings_are_fixed)
  }
}

// Adds an instruction, unless it's a repeat. Returns false, and changes nothing, if a different one
// has its place.
pub fn State.record(edit self, instruction: Instruction) -> Bool {
  key = (instruction.item, instruction.number)
  match instruction.order {
    :file(revision) => {
      if @revisions.get(key) is some(saved) { return saved == revision }
      if @rulings.has(key) { return false }
      @revisions.insert(key, revision)
    }
    :rule(ruling) => {
      if @rulings.get(key) is some(saved) { return saved == ruling }
      if @revisions.has(key) { return false }
      @rulings.insert(key, ruling)
    }
  }

  true
}

pub fn State.revision(self, id: RevisionId) -> Revision? { @revisions.get((id.item, id.number)) }

pub fn State.latest_number(self, item: Name) -> Number? {
  var newest_first = @revisions.all().under(item).reversed()
  (try newest_first.next()).key().1
}

pub fn State.rulings_on(self, item: Name) -> List<(Number, Ruling)> {
  @rulings.all().under(item).to_list().map(((key, ruling)) => (key.1, ruling))
}
