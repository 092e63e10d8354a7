// Lists the runs that need a kill notice.
import ./clearance { Held }
import ./hits { Trace }
import ./items { ParagraphId, Subject }
import ./runs { RunId }
import ./state { State }
import ./unfiled

// A run, and those of its paragraphs that are hit.
pub data Notice { run: RunId, hit: List<Held> }

// Returns none if the subject isn't on file.
pub fn find(state: State, subject: Subject, now: Moment) -> List<Notice>? {
  if not unfiled.has(state, subject) { return none }

  var trace = Trace.new(subject, now), notices = List<Notice>()
  for row in state.runs.all() {
    id = RunId.of_key(row.key())
    run = row.value()
    revision = state.revision(id.revision) else panic("only a filed revision can run")
    var hit = List<Held>()
    for paragraph in revision.paragraphs {
      if not run.includes(paragraph.name) { continue }
      target = ParagraphId { revision: id.revision, name: paragraph.name }
      finding = trace.finding(state, target, id.audience)
      if finding.is_hit {
        hit.push(Held { paragraph: paragraph.name, restriction: finding.restriction })
      }
    }

    if not hit.is_empty() { notices.push(Notice { run: id, hit }) }
  }

  notices
}
