// What the server does with the saved data as it starts.
import tasks
import server/rules
import ./state { database }

// Indexes what an earlier build saved. The answers are right without that, so a disk that's full or
// damaged is no reason not to give them.
pub fn build_indexes() {
  tasks.isolated(() => {
    while not database.state().is_indexed() { index_more() }
  }) catch e {
    Log.line("warning: the indexes aren't finished, so answers may be slow until a restart: {e}")
  }
}

pub fn index_more() {
  database.change(rules.no_caller(), (edit saved, _) => {
    claim saved.has_same_record(old saved)

    saved.index_more(state.batch_size)
  })
}
