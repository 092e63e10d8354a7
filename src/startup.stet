// What the server does with the saved data as it starts.
import tasks
import server/rules
import server/store
import ./items { Name, Number }
import ./state { State, database }

// The log cuts a value short at 1,000 bytes.
const regions_per_warning = 10

// Indexes what an earlier build saved. The answers are right without that, so a disk that's full or
// damaged is no reason not to give them.
pub fn build_indexes() {
  tasks.isolated(() => {
    while not database.state().is_indexed() { index_more() }
  }) catch e {
    Log.line("warning: the indexes aren't finished, so answers may be slow until a restart: {e}")
  }
}

pub fn index_more() {
  database.change(rules.no_caller(), (edit saved, _) => {
    claim saved.has_same_record(old saved)

    saved.index_more(state.batch_size)
  })
}

// The server can't know that a new region is an old one renamed, so it can only say what's gone.
pub fn warn_of_dropped_regions(regions: [Name]) {
  dropped = tasks.isolated(() => {
    store.read_state(database.state(), saved => dropped_with_holds(saved, regions))
  }) catch e {
    if not tasks.is_canceled() {
      Log.line("warning: can't look for holds in dropped regions: {e}")
    }

    return
  }

  for some_of_them in dropped.keys().sorted().chunks(regions_per_warning) {
    Log.line(
      "warning: --regions lacks {some_of_them.join(", ")}, where the desk has given embargoes or withdrawals. They don't carry over to a renamed region"
    )
  }
}

// It counts holds that have since been ended or taken back.
fn dropped_with_holds(saved: State, regions: [Name]) -> Set<Name> {
  claim every region: Name {
    result.has(region)
      == (not regions.has(region) and any key: (Name, Number) { is_hold_in(saved, key, region) })
  }

  var dropped = Set<Name>()
  for row in saved.rulings.all() {
    invariant every region in dropped {
      not regions.has(region) and any key: (Name, Number) { is_hold_in(saved, key, region) }
    }

    invariant every region: Name, key: (Name, Number) {
      if is_hold_in(saved, key, region) and not regions.has(region) {
        dropped.has(region) or _rest.rows_left().has(key)
      }
    }

    ruling = row.value()
    region = ruling.region else continue
    if ruling.action is :embargo(_) | :withdraw and not regions.has(region) { dropped.add(region) }
  }

  dropped
}

spec fn is_hold_in(saved: State, key: (Name, Number), region: Name) -> Bool {
  saved.rulings.row(key) is some(ruling)
    and ruling.region == region
    and ruling.action is :embargo(_) | :withdraw
}
