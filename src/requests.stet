// Carries out each of the four requests against the store. An instruction or a run is confirmed
// only once it's on disk, and an answer comes from what was on disk at one moment.
import error
import server/rules
import server/saved_state
import server/slots
import server/store
import ./clearance { Question }
import ./items { Name }
import ./permits { Judgment, Permit, Proposal }
import ./protocol { Refusal }
import ./recall { Inquiry, Page }
import ./signatures { Role }
import ./state { Instruction, State, database }
import ./unfiled

// Returns the reply's text. A RECALL's is cut to fit in `room` bytes.
pub fn reply_to(role: Role, request: Str, regions: [Name], room: Int) -> Text {
  // **Confirmation.** It says SAVED exactly when the request's instructions have been saved and
  // their subjects checked. It's a plain SAVED only if the check found nothing.
  claim result.starts_with("SAVED") == (save returned _ and find_unfiled returned _)
  claim (result == "SAVED") == any find_unfiled(_) returned found { found.is_empty() }
  claim before save(instructions) {
    any protocol.parse(text, _) returned :desk(parsed) {
      text == request and parsed == instructions
    }
  }

  // The check comes after the save, so it sees the whole datagram and can't stop it.
  claim before find_unfiled(instructions) { save(instructions) returned _ }
  claim after save(instructions) returned _ { find_unfiled(instructions) called }

  // The desk's instructions aren't turned away before they reach the store.
  claim if role is :desk { save called or not protocol.parse returned :desk(_) }

  // **Permission.** It says CLEAR exactly when that's the answer to the request's question.
  claim result.starts_with("CLEAR ")
    == ((any ask(_) returned some(answer) { answer.restriction is :free })
      or any run(_) returned some(answer) { answer.restriction is :free })
  claim before ask(question) {
    any protocol.parse(text, _) returned :ask(parsed) { text == request and parsed == question }
  }

  claim before run(proposal) {
    any protocol.parse(text, _) returned :run(parsed) { text == request and parsed == proposal }
  }

  // **Good news.** It's a bare RUNS exactly when the request's list is empty.
  claim (result == "RUNS")
    == any find_runs(_, _, _) returned some(page) { page.notices.is_empty() and not page.has_more }
  claim before find_runs(inquiry, _, _) {
    any protocol.parse(text, _) returned :recall(parsed) { text == request and parsed == inquiry }
  }

  carry_out(role, request, regions, room) catch e {
    match e {
      Refusal(refusal) => protocol.refusal_text(refusal)
      error.Error(failure) => {
        Log.line("a request failed: {failure}")
        "RETRY"
      }
    }
  }
}

fn carry_out(role: Role, request: Str, regions: [Name], room: Int) -> Text {
  claim if role is :publisher { save never called and find_runs never called }
  claim if ask called or find_runs called { saved_state.Database.change never called }

  match protocol.parse(request, regions) {
    :ask(question) => protocol.answer_text(ask(question) else return "UNKNOWN")
    :run(proposal) => protocol.answer_text(run(proposal) else return "UNKNOWN")
    :recall(inquiry) => {
      if role is not :desk { fail Refusal { fault: :denied, line: 1 } }
      protocol.runs_text(find_runs(inquiry, regions, room) else return "UNKNOWN")
    }
    :desk(instructions) => {
      if role is not :desk { fail Refusal { fault: :denied, line: 1 } }
      save(instructions)
      protocol.saved_text(find_unfiled(instructions))
    }
  }
}

// ## ASK

fn ask(question: Question) -> clearance.Answer? {
  claim before clearance.answer(_, asked, time) { asked == question and Clock.now returned time }
  claim if succeeds {
    any clearance.answer(_, _, _) returned found { identical(found, result) }
  }

  now = Clock.now()
  store.read_state(database.state(), state => clearance.answer(state, question, now))
}

// ## RUN
// A RUN is judged outside the store's line of saves, and a clear one gets a permit. Its save then
// checks only that no ruling has overtaken the permit.

const max_paragraphs_in_line = 50_000  // Checking that many takes about 0.1 seconds.

// Returns the answer, and if that's CLEAR, the run is on disk. A run that a ruling overtakes on its
// way there is judged again.
fn run(proposal: Proposal) -> clearance.Answer? {
  claim before judge_run_now(judged) { judged == proposal }
  claim before save_run(permit) {
    any judge_run_now(_) returned some(judgment) { identical(judgment.permit, some(permit)) }
  }

  // A judgment's answer is only given once its permit, if it has one, has been saved.
  claim if succeeds and result is some(answer) {
    any judge_run_now(_) returned some(judgment) {
      identical(judgment.answer, answer)
        and if judgment.permit is some(permit) {
          any save_run(saved) returned true { identical(saved, permit) }
        }
    }
  }

  // It's CLEAR exactly when the store has checked it against all that the desk had saved by then.
  // So any other answer records nothing.
  claim if succeeds {
    (save_run returned true) == (result is some(answer) and answer.restriction is :free)
  }

  loop {
    judgment = try judge_run_now(proposal)
    permit = judgment.permit else return judgment.answer
    if save_run(permit) { return judgment.answer }
  }
}

fn judge_run_now(proposal: Proposal) -> Judgment? {
  claim before permits.judge(_, judged, time) { judged == proposal and Clock.now returned time }
  claim if succeeds {
    any permits.judge(_, _, _) returned found { identical(found, result) }
  }

  now = Clock.now()
  store.read_state(database.state(), state => {
    permits.judge(state, proposal, now) catch _ { fail Refusal { fault: :paragraphs, line: 1 } }
  })
}

// Returns false, and saves nothing, if a ruling now stops the run. The desk's saves wait behind
// those that are already in the store's line, so only so much checking may be there at once.
fn save_run(permit: Permit) -> Bool {
  claim if succeeds {
    saved_state.Database.change returned _ and any permits.record(_, recorded) returned is_saved {
      identical(recorded, permit) and is_saved == result
    }
  }

  slots.run_when_free_by_size("runs", permit.basis.size, max_paragraphs_in_line, forever, () => {
    database.change(rules.no_caller(), (state, _) => {
      claim if result {
        (if (old state).indexes_agree() { permit.holds(old state) })
          and state.has_recorded_run(old state, permit.run, permit.without)
      } else {
        identical(state, old state)
      }

      permits.record(edit state, permit)
    })
  }) else fail error.unavailable("its turn to be saved didn't come in time")
}

// ## RECALL

fn find_runs(inquiry: Inquiry, regions: [Name], room: Int) -> Page? {
  claim before recall.find(_, asked, time, _, _) { asked == inquiry and Clock.now returned time }
  claim if succeeds {
    any recall.find(_, _, _, _, _) returned found { identical(found, result) }
  }

  now = Clock.now()
  store.read_state(database.state(), state => {
    // A run outlasts its region's place in the settings, and the desk has to be able to page past
    // it.
    if inquiry.after is some(place)
        and not regions.has(place.audience.region)
        and not state.runs.has(place.key()) {
      fail Refusal { fault: :region, line: 1 }
    }

    recall.find(state, inquiry, now, room)
  })
}

// ## DESK

// Saves all of the instructions, or none of them. The store returns once a change is on disk.
fn save(instructions: [Instruction]) {
  claim if succeeds {
    saved_state.Database.change returned _
      and any State.record_all(_, recorded) returned _ { recorded == instructions }
  }

  claim saved_state.Database.change.calls.size <= 1

  database.change(rules.no_caller(), (state, tx) => {
    claim if succeeds {
      state.has_recorded_all(old state, instructions)
        and tx.saves_nothing() == (old tx).saves_nothing()
    }

    claim if fails { State.record_all failed _ }

    // The desk has to be able to stop a story even when there's no room for new ones.
    if instructions.all(instruction => instruction.order is not :file(_)) { tx.allow_when_full() }

    state.record_all(instructions) catch conflict {
      fail Refusal { fault: :conflict, line: protocol.line_of_instruction(conflict.index) }
    }
  })
}

// This is no part of the save, where a long history would hold up the desk's other instructions.
fn find_unfiled(instructions: [Instruction]) -> List<Size> {
  claim if succeeds {
    any unfiled.find(_, checked) returned found { checked == instructions and found == result }
  }

  store.read_state(database.state(), state => unfiled.find(state, instructions))
}
