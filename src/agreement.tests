// Compares the server's answers with the model's, for random desks and random deliveries.
import sim
import ./clearance
import ./model {
  Passage, Publisher, Ran, Scope, Step, is_taken_back, right_confirmation, right_list,
  right_replies, right_replies_for_latest,
}
import ./permits
import ./protocol
import ./random_desk {
  all_items, all_outlets, all_paragraphs, all_regions, last_hour, random_cancel, random_scope,
  random_step,
}
import ./recall
import ./state { State, unindexed }
import ./unfiled

// ## Answers and confirmations

// Returns the reply. At times the server is upgraded first, and builds its indexes bit by bit.
fn deliver(edit state: State, lines: Str) -> Text {
  if Sim.below(20) == 0 { state = unindexed(state) }
  state.index_more(sim.one_of([1, 2, 100]))

  :desk(instructions) = protocol.parse("DESK\n{lines}", all_regions) else panic("it's the desk's")
  state.record_all(instructions)
  protocol.saved_text(unfiled.find(state, instructions))
}

fn actual_reply(state: State, request: Str, hour: Int) -> Text {
  :ask(question) = protocol.parse(request, all_regions) else panic("it's a question")
  found = clearance.answer(state, question, Moment.epoch() + 1h * hour) else return "UNKNOWN"
  protocol.answer_text(found)
}

// Asks about every item and every revision that the desk has given, whether or not it has arrived.
fn compare(state: State, steps: [Step], arrived: [Step], publisher: Publisher, now: Int) {
  audience = "{publisher.region} {publisher.outlet}"
  for item in all_items {
    expect right_replies_for_latest(arrived, item, publisher, now)
      .has(actual_reply(state, "ASK {item} {audience}", now))
  }

  for index, step in steps {
    :file(item, _) = step else continue
    expect right_replies(arrived, index + 1, publisher, now)
      .has(actual_reply(state, "ASK {item}@{index + 1} {audience}", now))
  }
}

// Delivers the steps in a random order, some more than once, and compares after each delivery.
fn compare_throughout(steps: [Step]) {
  var state = State.new(), arrived = List.filled(steps.size, Step.delayed)
  var in_flight = List.filled_by(steps.size, index => index)
  while not in_flight.is_empty() {
    at = Sim.below(in_flight.size)
    index = in_flight[at]
    _ = deliver(edit state, "{index + 1} {steps[index].words()}")
    arrived[index] = steps[index]
    if Sim.below(4) < 3 { _ = in_flight.swap_remove(at) }

    publisher = Publisher { region: sim.one_of(all_regions), outlet: sim.one_of(all_outlets) }
    compare(state, steps, arrived, publisher, Sim.below(last_hour + 1))
  }

  now = Sim.below(last_hour + 1)
  for region in all_regions {
    for outlet in all_outlets {
      compare(state, steps, steps, Publisher { region, outlet }, now)
    }
  }
}

test "answers agree with the model, however instructions are delayed or repeated" (_seed: Int) {
  var steps = List<Step>()
  for _ in 0..Sim.below(30) { steps.push(random_step(steps)) }
  compare_throughout(steps)
}

// A random desk seldom rules on one paragraph and on its item several times over.
test "answers agree with the model where rulings on a paragraph and its item overlap" (_seed: Int) {
  source = Passage { item: "report", number: 1, paragraph: "a" }
  var steps: List<Step> = [
    :file("report", [("a", []), ("b", [])]),
    :file("story", [("a", [source])]),
  ]
  for _ in 0..Sim.below(9) {
    scope = Scope { ..random_scope(), item: "report", paragraph: sim.one_of(["*", "a"]) }
    steps.push(match Sim.below(5) {
      0 | 1 => :embargo(scope, Sim.below(last_hour + 1))
      2 => :lift(scope)
      3 => :withdraw(scope)
      else => :restore(scope)
    })

    if Sim.below(4) == 0 { steps.push(random_cancel(steps)) }
  }

  compare_throughout(steps)
}

test "the lines reported as unfiled agree with the model, whatever shares a datagram" (_seed: Int) {
  var steps = List<Step>()
  for _ in 0..=Sim.below(30) { steps.push(random_step(steps)) }

  var state = State.new(), arrived = List.filled(steps.size, Step.delayed)
  for _ in 0..10 {
    chosen = List.filled_by(1 + Sim.below(6), _ => Sim.below(steps.size))
    datagram = chosen.map(index => copy steps[index])
    lines = chosen.map(index => "{index + 1} {steps[index].words()}")
    for index in chosen { arrived[index] = steps[index] }
    expect deliver(edit state, lines.join("\n")) == right_confirmation(arrived, datagram)
  }
}

// ## Runs and recalls

fn actual_page(state: State, request: Str, hour: Int, room: Int) -> Text {
  :recall(inquiry) = protocol.parse(request, all_regions) else panic("it's a RECALL")

  // The search forward from the subject may end before the first run, among them or never.
  head_start = sim.one_of([10_000, Sim.below(300), -Sim.below(300), -10_000])
  page =
    recall.find(state, inquiry, Moment.epoch() + 1h * hour, room, head_start) else return "UNKNOWN"
  protocol.runs_text(page)
}

// Fetches every page, and expects each to be as much of the rest of the list as fits.
fn compare_pages(state: State, subject: Scope, hour: Int, list: Str) {
  [heading, ..] = list.lines()[..] else panic("a reply isn't empty")
  var rest: List<Text> = list.lines()[1..].map(line => "\n{line}"), after = ""
  loop {
    // The longest line fits. Half of the pages are within a few bytes of holding all the rest.
    whole = "{heading}{rest.join("")}"
    room = max(120, sim.one_of([Sim.below(300), whole.size - 2 + Sim.below(8)]))
    page = actual_page(state, "RECALL {subject.subject()}{after}", hour, room)
    if whole.size <= room {
      expect page == whole
      return
    }

    var fitting = "RUNS MORE"
    while fitting.size + rest[0].size <= room {
      line = rest.remove(0)
      fitting.add(line)
      after = " AFTER {line.words().list()[..3].join(" ")}"
    }

    expect page == fitting
  }
}

// Sends a RUN of a random revision, and calls `meanwhile` between judging it and recording it.
fn try_run(
  edit state: State,
  edit arrived: List<Step>,
  edit ran: Ran,
  meanwhile: fn(edit State, edit List<Step>),
) {
  number = 1 + Sim.below(arrived.size)
  :file(item, paragraphs) = copy arrived[number - 1] else return
  var kept = paragraphs.map(((name, _)) => copy name), without = List<Text>()
  while kept.size > 1 and Sim.below(3) == 0 { without.push(kept.remove(Sim.below(kept.size))) }

  // No ruling names the sun or the mail.
  outlet: Text = sim.one_of(["post", "times", "sun", "mail"])
  publisher = Publisher { region: sim.one_of(all_regions), outlet }
  now = Sim.below(last_hour + 1)
  cut = if without.is_empty() { "" } else { " WITHOUT {without.join(" ")}" }
  :run(proposal) = protocol.parse(
    "RUN {item}@{number} {publisher.region} {outlet}{cut}",
    all_regions,
  ) else panic("it's a RUN")

  judgment = permits.judge(state, proposal, Moment.epoch() + 1h * now) else panic("it's filed")
  reply = protocol.answer_text(judgment.answer)
  expect right_replies(arrived, number, publisher, now, without).has(reply)

  // A repeat is stopped by whatever would stop a first RUN.
  expect (judgment.permit is not none) == reply.starts_with("CLEAR")

  permit = judgment.permit else return
  meanwhile(edit state, edit arrived)
  is_still_clear = right_replies(arrived, number, publisher, now, without).has(reply)
  expect permits.record(edit state, permit) == is_still_clear
  key = (item, number, publisher.region, outlet)
  if is_still_clear { ran.get_or_insert(key, Set()).extend(kept) }
}

fn deliver_step(edit state: State, edit arrived: List<Step>, steps: [Step], index: Int) {
  _ = deliver(edit state, "{index + 1} {steps[index].words()}")
  arrived[index] = steps[index]
}

// Delivers just the items and tries some RUNs, so that plenty has run by the time the rulings
// arrive. Returns the server's state, and the steps and runs that the model has seen.
fn file_and_run(steps: [Step]) -> (State, List<Step>, Ran) {
  var state = State.new(), arrived = List.filled(steps.size, Step.delayed), ran = Ran()
  for index, step in steps {
    if step is :file(_, _) { deliver_step(edit state, edit arrived, steps, index) }
  }

  for _ in 0..40 {
    try_run(edit state, edit arrived, edit ran, (_, _) => {})
  }

  (state, arrived, ran)
}

fn compare_runs_throughout(steps: [Step]) {
  var (state, arrived, ran) = file_and_run(steps)
  for _ in 0..steps.size {
    deliver_step(edit state, edit arrived, steps, Sim.below(steps.size))
    try_run(edit state, edit arrived, edit ran, (edit later, edit seen) => {
      deliver_step(edit later, edit seen, steps, Sim.below(steps.size))
    })

    subject = Scope { ..random_scope(), region: "*", outlet: "*" }
    now = Sim.below(last_hour + 1)
    list = right_list(arrived, ran, subject, now, request => actual_reply(state, request, now))
    compare_pages(state, subject, now, list)
  }
}

test "runs and recalls agree with the model, whenever the rulings arrive" (_seed: Int) {
  var steps = List<Step>()
  for _ in 0..=Sim.below(30) { steps.push(random_step(steps)) }
  compare_runs_throughout(steps)
}

// A random desk seldom carries a paragraph over from one revision to the next.
test "runs and recalls agree with the model where paragraphs are passed along" (_seed: Int) {
  var steps: List<Step> = [:file("report", all_paragraphs.map(name => (copy name, [])))]
  var filed: List<(Text, Int)> = [("report", 1)]
  for _ in 0..Sim.below(16) {
    step = random_step(steps)
    :file(item, _) = step else {
      steps.push(step)
      continue
    }

    paragraphs = all_paragraphs.map(name => {
      sources = List.filled_by(sim.one_of([1, 1, 1, 2]), _ => {
        (source, number) = sim.one_of(filed)
        Passage { item: source, number, paragraph: sim.one_of([name, name, "a"]) }
      })

      (copy name, sources)
    })

    steps.push(:file(item, paragraphs))
    filed.push((item, steps.size))
  }

  compare_runs_throughout(steps)
}

// ## Taking back a ruling

// The replies to an ASK and a RUN of each revision, and to a RECALL of each subject.
fn all_replies(state: State, steps: [Step], audience: Str, hour: Int) -> List<Text> {
  var replies = List<Text>()
  for index, step in steps {
    :file(item, _) = step else continue
    words = "{item}@{index + 1} {audience}"
    replies.push(actual_reply(state, "ASK {words}", hour))

    :run(proposal) = protocol.parse("RUN {words} WITHOUT a", all_regions) else panic("it's a RUN")
    judgment = permits.judge(state, proposal, Moment.epoch() + 1h * hour) else panic("it's filed")
    replies.push(protocol.answer_text(judgment.answer))
  }

  for item in all_items {
    for part in ["", "/a", "/b", "/c"] {
      replies.push(actual_page(state, "RECALL {item}{part}", hour, 65_000))
    }
  }

  replies
}

// The model allows any true reason, so this compares with a server that never had those rulings.
test "each reply is word for word what it would be without the rulings taken back" (_seed: Int) {
  var steps = List<Step>()
  for _ in 0..=Sim.below(30) { steps.push(random_step(steps)) }
  for _ in 0..5 { steps.push(random_cancel(steps)) }

  var (state, _, _) = file_and_run(steps)
  var flawless = copy state
  for index, step in steps {
    line = "{index + 1} {step.words()}"
    _ = deliver(edit state, line)
    if step is not :cancel(_, _) and not is_taken_back(steps, index) {
      _ = deliver(edit flawless, line)
    }
  }

  audience = "{sim.one_of(all_regions)} {sim.one_of(all_outlets)}"
  now = Sim.below(last_hour + 1)
  expect all_replies(state, steps, audience, now) == all_replies(flawless, steps, audience, now)
}
