// Lists the runs that need a kill notice.
import ./clearance { Held }
import ./hits { Trace }
import ./items { Subject }
import ./protocol
import ./runs { RunId }
import ./state { State }
import ./unfiled

// With `after`, it's only about the runs that sort after that place.
pub data Inquiry { subject: Subject, after: RunId? }

// A run, and those of its paragraphs that are hit.
pub data Notice { run: RunId, hit: List<Held> }

pub data Page { notices: List<Notice>, has_more: Bool }

// Returns as many notices as fit in a reply of `room` bytes, or none if the subject isn't on file.
pub fn find(state: State, inquiry: Inquiry, now: Moment, room: Int) -> Page? {
  if not unfiled.has(state, inquiry.subject) { return none }

  var trace = Trace.new(inquiry.subject, now), notices = List<Notice>()
  var used = 0, fit_with_more = 0
  for row in state.runs.all().after(inquiry.after.map(place => place.key())) {
    run = RunId.of_key(row.key())
    notice = Notice { run, hit: trace.hits_in(state, run, row.value()) }
    if notice.hit.is_empty() { continue }

    used += protocol.notice_line(notice).size
    if used > room - protocol.runs_heading(false).size {
      notices.truncate(fit_with_more)
      return Page { notices, has_more: true }
    }

    notices.push(notice)
    if used <= room - protocol.runs_heading(true).size { fit_with_more = notices.size }
  }

  Page { notices, has_more: false }
}
