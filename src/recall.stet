// Lists the runs that need a kill notice.
import server/store
import ./clearance { Held }
import ./hits { Trace }
import ./items { Name, Subject }
import ./leads { Leads }
import ./protocol
import ./runs { RunId, RunKey }
import ./state { State }
import ./unfiled

// With `after`, it's only about the runs that sort after that place.
pub data Inquiry { subject: Subject, after: RunId? }

// A run, and those of its paragraphs that are hit.
pub data Notice { run: RunId, hit: List<Held> }

pub data Page { notices: List<Notice>, has_more: Bool }

// This is the store's own test. The prover can't relate it to `<` for a key of four parts, so that
// they agree is left to the tests.
spec fn is_after(run: RunId, place: RunId?) -> Bool {
  other = place else return true
  bound: store.Prefix<RunKey> = other.key()
  not bound.follows(run.key()) and not bound.covers(run.key())
}

// Whether each notice is right, and they're in order from that place on.
spec fn are_right(notices: [Notice], state: State, inquiry: Inquiry, now: Moment) -> Bool {
  (every notice in notices {
    not notice.hit.is_empty()
      and hits.lists_hits(notice.hit, state, inquiry.subject, notice.run, now)
      and is_after(notice.run, inquiry.after)
  })
    and every i in 0..notices.size {
      every j in i + 1..notices.size { notices[i].run.key() < notices[j].run.key() }
    }
}

// Whether the run is on this page, or is left for a later one.
spec fn Page.accounts_for(self, run: RunId) -> Bool {
  (any notice in @notices { notice.run == run })
    or (@has_more and every notice in @notices { notice.run.key() < run.key() })
}

// Returns as many notices as fit in a reply of `room` bytes, or none if the subject isn't on file.
pub fn find(
  state: State,
  inquiry: Inquiry,
  now: Moment,
  room: Int,
  head_start: Int = leads.head_start,
) -> Page? {
  claim (result is none)
    == not unfiled.is_on_file(state, inquiry.subject.item, inquiry.subject.paragraph)
  claim if result is some(page) { are_right(page.notices, state, inquiry, now) }

  // **Recall.** No run that's hit is missed.
  claim if result is some(page) {
    every run: RunId, name: Name {
      if hits.ran_and_is_hit(state, inquiry.subject, run, name, now)
          and is_after(run, inquiry.after) {
        page.accounts_for(run)
      }
    }
  }

  if not unfiled.has(state, inquiry.subject) { return none }

  var trace = Trace.new(Leads.new(state, inquiry.subject, head_start), now)
  var notices = List<Notice>()
  var used = 0, fit_with_more = 0

  start = inquiry.after.map(place => place.key())
  var rows = state.runs.all().after(start)
  while rows.next() is some(row) {
    invariant trace.is_about(state, inquiry.subject, now)
      and are_right(notices, state, inquiry, now)
    invariant 0 <= fit_with_more <= notices.size
    invariant every notice in notices {
      every key: RunKey {
        if rows.rows_left().has(key) { notice.run.key() < key }
      }
    }

    invariant every other: RunId, name: Name {
      if hits.ran_and_is_hit(state, inquiry.subject, other, name, now)
          and is_after(other, inquiry.after) {
        rows.rows_left().has(other.key()) or any notice in notices { notice.run == other }
      }
    }

    run = RunId.of_key(row.key())
    next = trace.leads.skip_from(run.revision) else break
    if next != run.revision {
      rows = state.runs.all().after(start).from((next.item, next.number))
      continue
    }

    notice = Notice { run, hit: trace.hits_in(state, run, row.value()) }
    if notice.hit.is_empty() { continue }

    used += protocol.notice_line(notice).size
    if used > room - protocol.runs_heading(false).size {
      notices.truncate(fit_with_more)
      return Page { notices, has_more: true }
    }

    notices.push(notice)
    if used <= room - protocol.runs_heading(true).size { fit_with_more = notices.size }
  }

  Page { notices, has_more: false }
}
