// Compares the server's answers with a slow model's, for random desks and random deliveries. The
// model is written from README.md, calls none of the server's code, and reads the instructions in
// the order that the desk gave them.
import sim
import ./permits
import ./protocol
import ./recall
import ./state { unindexed }
import ./unfiled

const all_items: List<Text> = ["report", "alert", "story"]
const all_paragraphs: List<Text> = ["a", "b", "c"]
const all_regions: List<Name> = ["uk", "us"]
const all_outlets: List<Text> = ["post", "times"]
const last_hour = 4  // Times are whole hours of 1970-01-01.

data Citation { item: Text, number: Int, paragraph: Text }

// "*" stands for all.
data Scope { item: Text, paragraph: Text, region: Text, outlet: Text }

// The desk's instructions are numbered from 1.
type Step =
  | file(item: Text, paragraphs: List<(Text, List<Citation>)>)
  | embargo(Scope, hour: Int)
  | lift(Scope)
  | withdraw(Scope)
  | restore(Scope)
  | correct(Scope)
  | cancel(item: Text, number: Int)
  | delayed  // The server hasn't had this one yet.

// ## The model

data Publisher { region: Text, outlet: Text }

fn Scope.includes(self, cited: Citation, publisher: Publisher) -> Bool {
  @item == cited.item
    and (@paragraph == "*" or @paragraph == cited.paragraph)
    and (@region == "*" or @region == publisher.region)
    and (@outlet == "*" or @outlet == publisher.outlet)
}

// Returns none unless it's a ruling.
fn Step.scope(self) -> Scope? {
  match self {
    :embargo(scope, _) | :lift(scope) | :withdraw(scope) | :restore(scope) | :correct(scope) =>
      scope
    :file(_, _) | :cancel(_, _) | :delayed => none
  }
}

fn is_taken_back(steps: [Step], index: Int) -> Bool {
  steps[index].scope() is some(scope) and steps.has(:cancel(scope.item, index + 1))
}

// A paragraph's own holds, and those that it's under as part of its item. A ruling on the item
// changes only the item's. One that names the paragraph sets its own, and frees it of the item's.
data Holds {
  own_release_hour: Int = 0,
  item_release_hour: Int = 0,
  is_withdrawn: Bool = false,
  is_item_withdrawn: Bool = false,
}

fn Holds.set_release(edit self, scope: Scope, hour: Int) {
  if scope.paragraph == "*" {
    @item_release_hour = hour
  } else {
    @own_release_hour = hour
    @item_release_hour = 0
  }
}

fn Holds.set_withdrawn(edit self, scope: Scope, is_withdrawn: Bool) {
  if scope.paragraph == "*" {
    @is_item_withdrawn = is_withdrawn
  } else {
    @is_withdrawn = is_withdrawn
    @is_item_withdrawn = false
  }
}

// All that stops a paragraph, or anything that it draws on.
data Obstacles { release_hour: Int = 0, reasons: Set<Text> = Set() }

fn obstacles_to(steps: [Step], cited: Citation, publisher: Publisher) -> Obstacles {
  missing = Obstacles { reasons: Set.of(["missing"]) }
  :file(item, paragraphs) = steps[cited.number - 1] else return missing
  if item != cited.item { return missing }
  (_, sources) = paragraphs.first_where(((name, _)) => name == cited.paragraph) else return missing

  var holds = Holds {}, found = Obstacles {}
  for index, step in steps {
    if is_taken_back(steps, index) { continue }
    match step {
      :embargo(scope, end) if scope.includes(cited, publisher) => holds.set_release(scope, end)
      :lift(scope) if scope.includes(cited, publisher) => holds.set_release(scope, 0)
      :withdraw(scope) if scope.includes(cited, publisher) => holds.set_withdrawn(scope, true)
      :restore(scope) if scope.includes(cited, publisher) => holds.set_withdrawn(scope, false)
      :correct(scope) if scope.includes(cited, publisher) and index >= cited.number =>
        _ = found.reasons.add("corrected")
      else => {}
    }
  }

  found.release_hour = max(holds.own_release_hour, holds.item_release_hour)
  if holds.is_withdrawn or holds.is_item_withdrawn { found.reasons.add("withdrawn") }

  for source in sources {
    inherited = obstacles_to(steps, source, publisher)
    found.release_hour = max(found.release_hour, inherited.release_hour)
    found.reasons.add_all(inherited.reasons)
  }

  found
}

// A paragraph that's stopped for several reasons may be given any one of them, so this returns
// every reply that would be right.
fn right_replies(
  steps: [Step],
  number: Int,
  publisher: Publisher,
  now: Int,
  without: [Text] = [],
) -> List<Text> {
  :file(item, paragraphs) = steps[number - 1] else return ["UNKNOWN"]
  var endings: List<Text> = [""], release_hour = now, is_cut = false
  for (paragraph, _) in paragraphs {
    if without.has(paragraph) { continue }
    found = obstacles_to(steps, Citation { item, number, paragraph }, publisher)
    if not found.reasons.is_empty() {
      is_cut = true
      endings = endings.flat_map(ending => found.reasons.map(why => "{ending} {paragraph}={why}"))
    } else if found.release_hour > now {
      release_hour = max(release_hour, found.release_hour)
      endings = endings.map(ending => "{ending} {paragraph}={hour_text(found.release_hour)}")
    }
  }

  endings.map(ending => {
    if is_cut { return "CUT {item}@{number}{ending}" }
    if release_hour == now { return "CLEAR {item}@{number}" }
    "WAIT {item}@{number} {hour_text(release_hour)}{ending}"
  })
}

fn right_replies_for_latest(
  steps: [Step],
  item: Str,
  publisher: Publisher,
  now: Int,
) -> List<Text> {
  index =
    steps.find_last_where(step => step is :file(filed, _) and filed == item) else return ["UNKNOWN"]
  right_replies(steps, index + 1, publisher, now)
}

fn is_on_file(steps: [Step], scope: Scope) -> Bool {
  steps.any(
    step => step is :file(item, paragraphs)
      and item == scope.item
      and (scope.paragraph == "*" or paragraphs.any(((name, _)) => name == scope.paragraph))
  )
}

fn right_confirmation(arrived: [Step], datagram: [Step]) -> Text {
  var lines = ""
  for index, step in datagram {
    match step {
      :embargo(scope, _)
        | :lift(scope)
        | :withdraw(scope)
        | :restore(scope)
        | :correct(scope) => if not is_on_file(arrived, scope) { lines.add(" {index + 2}") }
      :cancel(item, number) => if arrived[number - 1].scope()?.item != item {
        lines.add(" {index + 2}")
      }
      :file(_, _) | :delayed => {}
    }
  }

  if lines.is_empty() { "SAVED" } else { "SAVED unfiled{lines}" }
}

// The paragraphs that have run, by item, revision, region and outlet.
type Ran = Map<(Text, Int, Text, Text), Set<Text>>

fn is_hit(steps: [Step], subject: Scope, cited: Citation, publisher: Publisher, now: Int) -> Bool {
  found = obstacles_to(steps, cited, publisher)
  is_stopped = found.release_hour > now or not found.reasons.is_empty()
  if subject.includes(cited, publisher) and is_stopped { return true }

  :file(_, paragraphs) = steps[cited.number - 1] else panic("what has run is on file")
  paragraphs.any(
    ((name, sources)) => name == cited.paragraph
      and sources.any(source => is_hit(steps, subject, source, publisher, now))
  )
}

// `ask` gives the server's answer to a question, since the reasons have to be the same as ASK's.
fn right_list(steps: [Step], ran: Ran, subject: Scope, now: Int, ask: fn(Str) -> Text) -> Text {
  if not is_on_file(steps, subject) { return "UNKNOWN" }
  var list = "RUNS"
  for key in ran.keys().sorted() {
    (item, number, region, outlet) = key
    run = "{item}@{number} {region} {outlet}"
    answer = ask("ASK {run}")
    var hit = ""
    for word in answer.words() {
      (paragraph, some(_)) = word.cut('=') else continue
      if ran[key].has(paragraph)
          and is_hit(
            steps,
            subject,
            Citation { item, number, paragraph },
            Publisher { region, outlet },
            now,
          ) {
        hit.add(" {word}")
      }
    }

    if not hit.is_empty() { list.add("\n{run}{hit}") }
  }

  list
}

// ## A random desk

fn random_scope() -> Scope {
  Scope {
    item: sim.one_of(all_items),
    paragraph: if Sim.below(3) == 0 { "*" } else { sim.one_of(all_paragraphs) },
    region: sim.one_of(["*", "uk", "us"]),
    outlet: sim.one_of(["*", "*", "post", "times"]),
  }
}

// Most sources are real, but some name a number that no revision has.
fn random_sources(earlier: [Step]) -> List<Citation> {
  var sources = List<Citation>()
  for _ in 0..min(Sim.below(4), earlier.size) {
    index = Sim.below(earlier.size)
    paragraph = sim.one_of(all_paragraphs)
    if earlier[index] is :file(item, _) {
      sources.push(Citation { item, number: index + 1, paragraph })
    } else if Sim.below(20) == 0 {
      sources.push(Citation { item: "report", number: index + 1, paragraph })
    }
  }

  sources
}

// Most name a ruling, but some name another kind of instruction, or the wrong item.
fn random_cancel(earlier: [Step]) -> Step {
  index = Sim.below(earlier.size)
  item = match earlier[index] {
    :file(filed, _) | :cancel(filed, _) => copy filed
    step => step.scope()?.item else panic("it's a ruling")
  }

  :cancel(if Sim.below(6) == 0 { sim.one_of(all_items) } else { item }, index + 1)
}

fn random_step(earlier: [Step]) -> Step {
  if not earlier.is_empty() and Sim.below(6) == 0 { return random_cancel(earlier) }

  match Sim.below(16) {
    0..=3 => :embargo(random_scope(), Sim.below(last_hour + 1))
    4 | 5 => :lift(random_scope())
    6 => :withdraw(random_scope())
    7 => :restore(random_scope())
    8 => :correct(Scope { ..random_scope(), region: "*", outlet: "*" })
    else => {
      names = all_paragraphs.first_items(if Sim.below(8) == 0 { 2 } else { 3 })
      :file(sim.one_of(all_items), names.map(name => (copy name, random_sources(earlier))))
    }
  }
}

fn hour_text(hour: Int) -> Text { "1970-01-01T0{hour}:00:00.000Z" }

fn Scope.subject(self) -> Text {
  if @paragraph == "*" { @item } else { "{@item}/{@paragraph}" }
}

fn Scope.words(self) -> Text { "{@subject()} {@region} {@outlet}" }

fn Step.words(self) -> Text {
  match self {
    :file(item, paragraphs) => {
      words = paragraphs.map(((name, sources)) => {
        cited = sources.map(source => "{source.item}@{source.number}/{source.paragraph}")
        if cited.is_empty() { copy name } else { "{name}={cited.join(",")}" }
      })

      "FILE {item} {words.join(" ")}"
    }
    :embargo(scope, hour) => "EMBARGO {scope.words()} {hour_text(hour)}"
    :lift(scope) => "LIFT {scope.words()}"
    :withdraw(scope) => "WITHDRAW {scope.words()}"
    :restore(scope) => "RESTORE {scope.words()}"
    :correct(scope) => "CORRECT {scope.subject()}"
    :cancel(item, number) => "CANCEL {item} {number}"
    :delayed => panic("the desk gives no such instruction")
  }
}

// ## The comparison

// Returns the reply. At times the server is upgraded first, and builds its indexes bit by bit.
fn deliver(edit state: State, lines: Str) -> Text {
  if Sim.below(20) == 0 { state = unindexed(state) }
  state.index_more(sim.one_of([1, 2, 100]))

  :desk(instructions) = protocol.parse("DESK\n{lines}", all_regions) else panic("it's the desk's")
  state.record_all(instructions)
  protocol.saved_text(unfiled.find(state, instructions))
}

fn actual_reply(state: State, request: Str, hour: Int) -> Text {
  :ask(question) = protocol.parse(request, all_regions) else panic("it's a question")
  found = answer(state, question, Moment.epoch() + 1h * hour) else return "UNKNOWN"
  protocol.answer_text(found)
}

// Asks about every item and every revision that the desk has given, whether or not it has arrived.
fn compare(state: State, steps: [Step], arrived: [Step], publisher: Publisher, now: Int) {
  audience = "{publisher.region} {publisher.outlet}"
  for item in all_items {
    expect right_replies_for_latest(arrived, item, publisher, now)
      .has(actual_reply(state, "ASK {item} {audience}", now))
  }

  for index, step in steps {
    :file(item, _) = step else continue
    expect right_replies(arrived, index + 1, publisher, now)
      .has(actual_reply(state, "ASK {item}@{index + 1} {audience}", now))
  }
}

// Delivers the steps in a random order, some more than once, and compares after each delivery.
fn compare_throughout(steps: [Step]) {
  var state = State.new(), arrived = List.filled(steps.size, Step.delayed)
  var in_flight = List.filled_by(steps.size, index => index)
  while not in_flight.is_empty() {
    at = Sim.below(in_flight.size)
    index = in_flight[at]
    _ = deliver(edit state, "{index + 1} {steps[index].words()}")
    arrived[index] = steps[index]
    if Sim.below(4) < 3 { _ = in_flight.swap_remove(at) }

    publisher = Publisher { region: sim.one_of(all_regions), outlet: sim.one_of(all_outlets) }
    compare(state, steps, arrived, publisher, Sim.below(last_hour + 1))
  }

  now = Sim.below(last_hour + 1)
  for region in all_regions {
    for outlet in all_outlets {
      compare(state, steps, steps, Publisher { region, outlet }, now)
    }
  }
}

test "answers agree with the model, however instructions are delayed or repeated" (_seed: Int) {
  var steps = List<Step>()
  for _ in 0..Sim.below(30) { steps.push(random_step(steps)) }
  compare_throughout(steps)
}

// A random desk seldom rules on one paragraph and on its item several times over.
test "answers agree with the model where rulings on a paragraph and its item overlap" (_seed: Int) {
  source = Citation { item: "report", number: 1, paragraph: "a" }
  var steps: List<Step> = [
    :file("report", [("a", []), ("b", [])]),
    :file("story", [("a", [source])]),
  ]
  for _ in 0..Sim.below(9) {
    scope = Scope { ..random_scope(), item: "report", paragraph: sim.one_of(["*", "a"]) }
    steps.push(match Sim.below(5) {
      0 | 1 => :embargo(scope, Sim.below(last_hour + 1))
      2 => :lift(scope)
      3 => :withdraw(scope)
      else => :restore(scope)
    })

    if Sim.below(4) == 0 { steps.push(random_cancel(steps)) }
  }

  compare_throughout(steps)
}

test "the lines reported as unfiled agree with the model, whatever shares a datagram" (_seed: Int) {
  var steps = List<Step>()
  for _ in 0..=Sim.below(30) { steps.push(random_step(steps)) }

  var state = State.new(), arrived = List.filled(steps.size, Step.delayed)
  for _ in 0..10 {
    chosen = List.filled_by(1 + Sim.below(6), _ => Sim.below(steps.size))
    datagram = chosen.map(index => copy steps[index])
    lines = chosen.map(index => "{index + 1} {steps[index].words()}")
    for index in chosen { arrived[index] = steps[index] }
    expect deliver(edit state, lines.join("\n")) == right_confirmation(arrived, datagram)
  }
}

// ## Runs and recalls

fn actual_page(state: State, request: Str, hour: Int, room: Int) -> Text {
  :recall(inquiry) = protocol.parse(request, all_regions) else panic("it's a RECALL")

  // The search forward from the subject may end before the first run, among them or never.
  head_start = sim.one_of([10_000, Sim.below(300), -Sim.below(300), -10_000])
  page =
    recall.find(state, inquiry, Moment.epoch() + 1h * hour, room, head_start) else return "UNKNOWN"
  protocol.runs_text(page)
}

// Fetches every page, and expects each to be as much of the rest of the list as fits.
fn compare_pages(state: State, subject: Scope, hour: Int, list: Str) {
  [heading, ..] = list.lines()[..] else panic("a reply isn't empty")
  var rest: List<Text> = list.lines()[1..].map(line => "\n{line}"), after = ""
  loop {
    // The longest line fits. Half of the pages are within a few bytes of holding all the rest.
    whole = "{heading}{rest.join("")}"
    room = max(120, sim.one_of([Sim.below(300), whole.size - 2 + Sim.below(8)]))
    page = actual_page(state, "RECALL {subject.subject()}{after}", hour, room)
    if whole.size <= room {
      expect page == whole
      return
    }

    var fitting = "RUNS MORE"
    while fitting.size + rest[0].size <= room {
      line = rest.remove(0)
      fitting.add(line)
      after = " AFTER {line.words().list()[..3].join(" ")}"
    }

    expect page == fitting
  }
}

// Sends a RUN of a random revision, and calls `meanwhile` between judging it and recording it.
fn try_run(
  edit state: State,
  edit arrived: List<Step>,
  edit ran: Ran,
  meanwhile: fn(edit State, edit List<Step>),
) {
  number = 1 + Sim.below(arrived.size)
  :file(item, paragraphs) = copy arrived[number - 1] else return
  var kept = paragraphs.map(((name, _)) => copy name), without = List<Text>()
  while kept.size > 1 and Sim.below(3) == 0 { without.push(kept.remove(Sim.below(kept.size))) }

  // No ruling names the sun or the mail.
  outlet: Text = sim.one_of(["post", "times", "sun", "mail"])
  publisher = Publisher { region: sim.one_of(all_regions), outlet }
  now = Sim.below(last_hour + 1)
  cut = if without.is_empty() { "" } else { " WITHOUT {without.join(" ")}" }
  :run(proposal) = protocol.parse(
    "RUN {item}@{number} {publisher.region} {outlet}{cut}",
    all_regions,
  ) else panic("it's a RUN")

  judgment = permits.judge(state, proposal, Moment.epoch() + 1h * now) else panic("it's filed")
  reply = protocol.answer_text(judgment.answer)
  expect right_replies(arrived, number, publisher, now, without).has(reply)

  // A repeat is stopped by whatever would stop a first RUN.
  expect (judgment.permit is not none) == reply.starts_with("CLEAR")

  permit = judgment.permit else return
  meanwhile(edit state, edit arrived)
  is_still_clear = right_replies(arrived, number, publisher, now, without).has(reply)
  expect permits.record(edit state, permit) == is_still_clear
  key = (item, number, publisher.region, outlet)
  if is_still_clear { ran.get_or_insert(key, Set()).extend(kept) }
}

fn deliver_step(edit state: State, edit arrived: List<Step>, steps: [Step], index: Int) {
  _ = deliver(edit state, "{index + 1} {steps[index].words()}")
  arrived[index] = steps[index]
}

// The items arrive first, so that there's plenty that has run by the time the rulings do.
fn compare_runs_throughout(steps: [Step]) {
  var state = State.new(), arrived = List.filled(steps.size, Step.delayed), ran = Ran()
  for index, step in steps {
    if step is :file(_, _) { deliver_step(edit state, edit arrived, steps, index) }
  }

  for _ in 0..40 {
    try_run(edit state, edit arrived, edit ran, (_, _) => {})
  }

  for _ in 0..steps.size {
    deliver_step(edit state, edit arrived, steps, Sim.below(steps.size))
    try_run(edit state, edit arrived, edit ran, (edit later, edit seen) => {
      deliver_step(edit later, edit seen, steps, Sim.below(steps.size))
    })

    subject = Scope { ..random_scope(), region: "*", outlet: "*" }
    now = Sim.below(last_hour + 1)
    list = right_list(arrived, ran, subject, now, request => actual_reply(state, request, now))
    compare_pages(state, subject, now, list)
  }
}

test "runs and recalls agree with the model, whenever the rulings arrive" (_seed: Int) {
  var steps = List<Step>()
  for _ in 0..=Sim.below(30) { steps.push(random_step(steps)) }
  compare_runs_throughout(steps)
}

// A random desk seldom carries a paragraph over from one revision to the next.
test "runs and recalls agree with the model where paragraphs are passed along" (_seed: Int) {
  var steps: List<Step> = [:file("report", all_paragraphs.map(name => (copy name, [])))]
  var filed: List<(Text, Int)> = [("report", 1)]
  for _ in 0..Sim.below(16) {
    step = random_step(steps)
    :file(item, _) = step else {
      steps.push(step)
      continue
    }

    paragraphs = all_paragraphs.map(name => {
      sources = List.filled_by(sim.one_of([1, 1, 1, 2]), _ => {
        (source, number) = sim.one_of(filed)
        Citation { item: source, number, paragraph: sim.one_of([name, name, "a"]) }
      })

      (copy name, sources)
    })

    steps.push(:file(item, paragraphs))
    filed.push((item, steps.size))
  }

  compare_runs_throughout(steps)
}

// ## Taking back a ruling

// The replies to an ASK and a RUN of each revision, and to a RECALL of each subject.
fn all_replies(state: State, steps: [Step], audience: Str, hour: Int) -> List<Text> {
  var replies = List<Text>()
  for index, step in steps {
    :file(item, _) = step else continue
    words = "{item}@{index + 1} {audience}"
    replies.push(actual_reply(state, "ASK {words}", hour))

    :run(proposal) = protocol.parse("RUN {words} WITHOUT a", all_regions) else panic("it's a RUN")
    judgment = permits.judge(state, proposal, Moment.epoch() + 1h * hour) else panic("it's filed")
    replies.push(protocol.answer_text(judgment.answer))
  }

  for item in all_items {
    for part in ["", "/a", "/b", "/c"] {
      replies.push(actual_page(state, "RECALL {item}{part}", hour, 65_000))
    }
  }

  replies
}

// The model allows any true reason, so this compares with a server that never had the slips.
test "each reply is word for word what it would be without the rulings taken back" (_seed: Int) {
  var steps = List<Step>()
  for _ in 0..=Sim.below(30) { steps.push(random_step(steps)) }
  for _ in 0..5 { steps.push(random_cancel(steps)) }

  var state = State.new(), arrived = List.filled(steps.size, Step.delayed), ran = Ran()
  for index, step in steps {
    if step is :file(_, _) { deliver_step(edit state, edit arrived, steps, index) }
  }

  for _ in 0..40 {
    try_run(edit state, edit arrived, edit ran, (_, _) => {})
  }

  var flawless = copy state
  for index, step in steps {
    line = "{index + 1} {step.words()}"
    _ = deliver(edit state, line)
    if step is not :cancel(_, _) and not is_taken_back(steps, index) {
      _ = deliver(edit flawless, line)
    }
  }

  audience = "{sim.one_of(all_regions)} {sim.one_of(all_outlets)}"
  now = Sim.below(last_hour + 1)
  expect all_replies(state, steps, audience, now) == all_replies(flawless, steps, audience, now)
}
