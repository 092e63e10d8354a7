// Lists the runs that need a kill notice. This module goes through the runs in order and fills a
// page. The modules in recall/ tell it which runs to skip, and which paragraphs of the rest are
// hit. They work in three stages, and all that they learn is kept until the page is done.
//
// 1. Which paragraphs of a revision *lead* to the subject, by being part of it or drawing on it?
//    Only those can be hit. leads.stet holds what's known. backward.stet adds to that by going from
//    a run to its sources, and forward.stet by going from the subject to what cites it. finder.stet
//    shares the work between them. Once going forward has ended, runs with no lead are skipped.
// 2. What could restrict such a paragraph? outline.stet reduces its history to the few *junctions*
//    that matter, and has a rulebook (rulebook.stet) of the rulings on each item in it. None of
//    that depends on the region or the outlet.
// 3. Is it hit for this run's region and outlet? hits.stet judges each junction once for each group
//    of audiences that get the same answers. Its Trace holds all three stages, and is what this
//    module asks.
import server/store
import ./clearance { Held }
import ./items { Name, RevisionId, Subject }
import ./protocol
import ./recall/finder { Finder }
import ./recall/hits { Trace }
import ./runs { RunId, RunKey }
import ./state { State }
import ./unfiled

// With `after`, it's only about the runs that sort after that place.
pub data Inquiry { subject: Subject, after: RunId? }

// A run, and those of its paragraphs that are hit.
pub data Notice { run: RunId, hit: List<Held> }

pub data Page { notices: List<Notice>, has_more: Bool }

// This is the store's own test. The prover can't relate it to `<` for a key of four parts, so that
// they agree is left to the tests.
spec fn is_past(key: RunKey, bound: store.Prefix<RunKey>) -> Bool {
  not bound.follows(key) and not bound.covers(key)
}

// For a bound of two parts, it can do that case by case.
proof fn past_is_greater(item: Name, number: Int, key: RunKey) {
  claim is_past(key, (item, number)) == ((key.0, key.1) > (item, number))

  bound: store.Prefix<RunKey> = (item, number)
  prove if key.0 < item { bound.follows(key) }
  prove if key.0 > item { not bound.follows(key) }
  prove if key.0 == item and key.1 < number { bound.follows(key) }
  prove if key.0 == item and key.1 > number { not bound.follows(key) }
  prove bound.covers(key) == (key.0 == item and key.1 == number)
}

spec fn is_after(run: RunId, place: RunId?) -> Bool {
  other = place else return true
  is_past(run.key(), other.key())
}

// Whether each notice is right, and they're in order from that place on.
spec fn are_right(notices: [Notice], state: State, inquiry: Inquiry, now: Moment) -> Bool {
  (every notice in notices {
    not notice.hit.is_empty()
      and hits.lists_hits(notice.hit, state, inquiry.subject, notice.run, now)
      and is_after(notice.run, inquiry.after)
  })
    and every i in 0..notices.size {
      every j in i + 1..notices.size { notices[i].run.key() < notices[j].run.key() }
    }
}

// Whether the run is on this page, or is left for a later one.
spec fn Page.accounts_for(self, run: RunId) -> Bool {
  (any notice in @notices { notice.run == run })
    or (@has_more and every notice in @notices { notice.run.key() < run.key() })
}

// Returns as many notices as fit in a reply of `room` bytes, or none if the subject isn't on file.
// `head_start` changes only how they're found.
pub fn find(
  state: State,
  inquiry: Inquiry,
  now: Moment,
  room: Int,
  head_start: Int = finder.head_start,
) -> Page? {
  claim (result is none) == not unfiled.is_on_file(state, inquiry.subject)
  claim if result is some(page) { are_right(page.notices, state, inquiry, now) }

  // **Recall.** No run that's hit is missed.
  claim if result is some(page) {
    every run: RunId, name: Name {
      if state.indexes_agree()
          and hits.ran_and_is_hit(state, inquiry.subject, run, name, now)
          and is_after(run, inquiry.after) {
        page.accounts_for(run)
      }
    }
  }

  if not unfiled.has(state, inquiry.subject) { return none }

  var trace = Trace.new(Finder.new(state, inquiry.subject, head_start), now)
  var draft = Draft { room }, first: RevisionId? = none
  loop {
    // Every run before `first` is on the page, or isn't hit.
    invariant draft.is_right_up_to(first, state, inquiry, now)

    match draft.add_from(first, edit trace, state, inquiry, now) {
      :skip_to(next) => first = next
      :no_more => return Page { notices: take draft.notices, has_more: false }
      :full => {
        draft.notices.truncate(draft.fit_with_more)
        return Page { notices: take draft.notices, has_more: true }
      }
    }
  }
}

// A page so far. Its lines take `used` bytes, and the first `fit_with_more` leave room to say MORE.
type Draft { room: Int, notices: List<Notice> = [], used: Int = 0, fit_with_more: Size = 0 }

type Pause = skip_to(RevisionId) | no_more | full

spec fn is_before(run: RunId, first: RevisionId?) -> Bool {
  first is some(revision) and run.revision.key() < revision.key()
}

// Whether the desk is to be told of the run.
spec fn is_due(run: RunId, state: State, inquiry: Inquiry, now: Moment) -> Bool {
  state.indexes_agree()
    and is_after(run, inquiry.after)
    and any name: Name { hits.ran_and_is_hit(state, inquiry.subject, run, name, now) }
}

spec fn Draft.has(self, run: RunId) -> Bool {
  any notice in @notices { notice.run == run }
}

spec fn Draft.is_right_up_to(
  self,
  first: RevisionId?,
  state: State,
  inquiry: Inquiry,
  now: Moment,
) -> Bool {
  are_right(@notices, state, inquiry, now)
    and (every notice in @notices { is_before(notice.run, first) })
    and every run: RunId {
      if is_due(run, state, inquiry, now) and is_before(run, first) { @has(run) }
    }
}

// Goes through the runs from that revision on, until some can be skipped or there's no more room.
fn Draft.add_from(
  edit self,
  first: RevisionId?,
  edit trace: Trace,
  state: State,
  inquiry: Inquiry,
  now: Moment,
) -> Pause {
  proved require trace.is_about(state, inquiry.subject, now)
  proved require @is_right_up_to(first, state, inquiry, now)
  claim trace.is_about(state, inquiry.subject, now) and are_right(@notices, state, inquiry, now)
  claim if result is :skip_to(next) { @is_right_up_to(next, state, inquiry, now) }
  claim every run: RunId {
    if result is :no_more and is_due(run, state, inquiry, now) { @has(run) }
  }

  claim every run: RunId {
    if result is :full and is_due(run, state, inquiry, now) {
      @has(run) or every notice in @notices { notice.run.key() < run.key() }
    }
  }

  var rows = state.runs.all().after(inquiry.after.map(place => place.key()))
  if first is some(revision) { rows = rows.after((revision.item, revision.number - 1)) }
  prove every key: RunKey {
    rows.rows_left().has(key)
      == (state.runs.row(key) is not none
        and is_after(RunId.of_key(key), inquiry.after)
        and not is_before(RunId.of_key(key), first))
  } by {
    if first is some(revision) { past_is_greater(revision.item, revision.number - 1, key) }
  }

  for row in take rows {
    invariant trace.is_about(state, inquiry.subject, now)
      and are_right(@notices, state, inquiry, now)
    invariant every notice in @notices {
      every key: RunKey {
        if _rest.rows_left().has(key) { notice.run.key() < key }
      }
    }

    invariant every other: RunId {
      if is_due(other, state, inquiry, now) { _rest.rows_left().has(other.key()) or @has(other) }
    }

    run = RunId.of_key(row.key())
    next = trace.skip_from(state, run.revision) else return :no_more
    if next != run.revision { return :skip_to(next) }

    notice = Notice { run, hit: trace.hits_in(state, run, row.value()) }
    if notice.hit.is_empty() { continue }

    @used += protocol.notice_line(notice).size
    if @used > @room - protocol.runs_heading(false).size { return :full }

    @notices.push(notice)
    if @used <= @room - protocol.runs_heading(true).size { @fit_with_more = @notices.size }
  }

  :no_more
}
