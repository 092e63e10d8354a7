// A slow, plain model of the whole server, which agreement.tests compares it with. The model is
// written from README.md, and reads the instructions in the order that the desk gave them. It must
// import none of the server's code, or one mistake could change both.

// One paragraph as it stood in one revision.
pub data Passage { item: Text, number: Int, paragraph: Text }

// "*" stands for all.
pub data Scope { item: Text, paragraph: Text, region: Text, outlet: Text }

// The desk's instructions are numbered from 1.
pub type Step =
  | file(item: Text, paragraphs: List<(Text, List<Passage>)>)
  | embargo(Scope, hour: Int)
  | lift(Scope)
  | withdraw(Scope)
  | restore(Scope)
  | correct(Scope)
  | cancel(item: Text, number: Int)
  | delayed  // The server hasn't had this one yet.

pub data Publisher { region: Text, outlet: Text }

fn Scope.includes(self, cited: Passage, publisher: Publisher) -> Bool {
  @item == cited.item
    and (@paragraph == "*" or @paragraph == cited.paragraph)
    and (@region == "*" or @region == publisher.region)
    and (@outlet == "*" or @outlet == publisher.outlet)
}

// Returns none unless it's a ruling.
pub fn Step.scope(self) -> Scope? {
  match self {
    :embargo(scope, _) | :lift(scope) | :withdraw(scope) | :restore(scope) | :correct(scope) =>
      scope
    :file(_, _) | :cancel(_, _) | :delayed => none
  }
}

pub fn is_taken_back(steps: [Step], index: Int) -> Bool {
  steps[index].scope() is some(scope) and steps.has(:cancel(scope.item, index + 1))
}

// A paragraph's own holds, and those that it's under as part of its item. A ruling on the item
// changes only the item's. One that names the paragraph sets its own, and frees it of the item's.
data Holds {
  own_release_hour: Int = 0,
  item_release_hour: Int = 0,
  is_withdrawn: Bool = false,
  is_item_withdrawn: Bool = false,
}

fn Holds.set_release(edit self, scope: Scope, hour: Int) {
  if scope.paragraph == "*" {
    @item_release_hour = hour
  } else {
    @own_release_hour = hour
    @item_release_hour = 0
  }
}

fn Holds.set_withdrawn(edit self, scope: Scope, is_withdrawn: Bool) {
  if scope.paragraph == "*" {
    @is_item_withdrawn = is_withdrawn
  } else {
    @is_withdrawn = is_withdrawn
    @is_item_withdrawn = false
  }
}

// All that stops a paragraph, or anything that it draws on.
data Obstacles { release_hour: Int = 0, reasons: Set<Text> = Set() }

fn obstacles_to(steps: [Step], cited: Passage, publisher: Publisher) -> Obstacles {
  missing = Obstacles { reasons: Set.of(["missing"]) }
  :file(item, paragraphs) = steps[cited.number - 1] else return missing
  if item != cited.item { return missing }
  (_, sources) = paragraphs.first_where(((name, _)) => name == cited.paragraph) else return missing

  var holds = Holds {}, found = Obstacles {}
  for index, step in steps {
    if is_taken_back(steps, index) { continue }
    match step {
      :embargo(scope, end) if scope.includes(cited, publisher) => holds.set_release(scope, end)
      :lift(scope) if scope.includes(cited, publisher) => holds.set_release(scope, 0)
      :withdraw(scope) if scope.includes(cited, publisher) => holds.set_withdrawn(scope, true)
      :restore(scope) if scope.includes(cited, publisher) => holds.set_withdrawn(scope, false)
      :correct(scope) if scope.includes(cited, publisher) and index >= cited.number =>
        _ = found.reasons.add("corrected")
      else => {}
    }
  }

  found.release_hour = max(holds.own_release_hour, holds.item_release_hour)
  if holds.is_withdrawn or holds.is_item_withdrawn { found.reasons.add("withdrawn") }

  for source in sources {
    inherited = obstacles_to(steps, source, publisher)
    found.release_hour = max(found.release_hour, inherited.release_hour)
    found.reasons.add_all(inherited.reasons)
  }

  found
}

// A paragraph that's stopped for several reasons may be given any one of them, so this returns
// every reply that would be right.
pub fn right_replies(
  steps: [Step],
  number: Int,
  publisher: Publisher,
  now: Int,
  without: [Text] = [],
) -> List<Text> {
  :file(item, paragraphs) = steps[number - 1] else return ["UNKNOWN"]
  var endings: List<Text> = [""], release_hour = now, is_cut = false
  for (paragraph, _) in paragraphs {
    if without.has(paragraph) { continue }
    found = obstacles_to(steps, Passage { item, number, paragraph }, publisher)
    if not found.reasons.is_empty() {
      is_cut = true
      endings = endings.flat_map(ending => found.reasons.map(why => "{ending} {paragraph}={why}"))
    } else if found.release_hour > now {
      release_hour = max(release_hour, found.release_hour)
      endings = endings.map(ending => "{ending} {paragraph}={hour_text(found.release_hour)}")
    }
  }

  endings.map(ending => {
    if is_cut { return "CUT {item}@{number}{ending}" }
    if release_hour == now { return "CLEAR {item}@{number}" }
    "WAIT {item}@{number} {hour_text(release_hour)}{ending}"
  })
}

pub fn right_replies_for_latest(
  steps: [Step],
  item: Str,
  publisher: Publisher,
  now: Int,
) -> List<Text> {
  index =
    steps.find_last_where(step => step is :file(filed, _) and filed == item) else return ["UNKNOWN"]
  right_replies(steps, index + 1, publisher, now)
}

fn is_on_file(steps: [Step], scope: Scope) -> Bool {
  steps.any(
    step => step is :file(item, paragraphs)
      and item == scope.item
      and (scope.paragraph == "*" or paragraphs.any(((name, _)) => name == scope.paragraph))
  )
}

pub fn right_confirmation(arrived: [Step], datagram: [Step]) -> Text {
  var lines = ""
  for index, step in datagram {
    is_unfiled = match step {
      :cancel(item, number) => arrived[number - 1].scope()?.item != item
      else => step.scope() is some(scope) and not is_on_file(arrived, scope)
    }

    if is_unfiled { lines.add(" {index + 2}") }
  }

  if lines.is_empty() { "SAVED" } else { "SAVED unfiled{lines}" }
}

// The paragraphs that have run, by item, revision, region and outlet.
pub type Ran = Map<(Text, Int, Text, Text), Set<Text>>

fn is_hit(steps: [Step], subject: Scope, cited: Passage, publisher: Publisher, now: Int) -> Bool {
  found = obstacles_to(steps, cited, publisher)
  is_stopped = found.release_hour > now or not found.reasons.is_empty()
  if subject.includes(cited, publisher) and is_stopped { return true }

  :file(_, paragraphs) = steps[cited.number - 1] else panic("what has run is on file")
  paragraphs.any(
    ((name, sources)) => name == cited.paragraph
      and sources.any(source => is_hit(steps, subject, source, publisher, now))
  )
}

// `ask` gives the server's answer to a question, since the reasons have to be the same as ASK's.
pub fn right_list(steps: [Step], ran: Ran, subject: Scope, now: Int, ask: fn(Str) -> Text) -> Text {
  if not is_on_file(steps, subject) { return "UNKNOWN" }
  var list = "RUNS"
  for key in ran.keys().sorted() {
    (item, number, region, outlet) = key
    run = "{item}@{number} {region} {outlet}"
    answer = ask("ASK {run}")
    var hit = ""
    for word in answer.words() {
      (paragraph, some(_)) = word.cut('=') else continue
      if ran[key].has(paragraph)
          and is_hit(
            steps,
            subject,
            Passage { item, number, paragraph },
            Publisher { region, outlet },
            now,
          ) {
        hit.add(" {word}")
      }
    }

    if not hit.is_empty() { list.add("\n{run}{hit}") }
  }

  list
}

// ## Wording

fn hour_text(hour: Int) -> Text { "1970-01-01T0{hour}:00:00.000Z" }

pub fn Scope.subject(self) -> Text {
  if @paragraph == "*" { @item } else { "{@item}/{@paragraph}" }
}

fn Scope.words(self) -> Text { "{@subject()} {@region} {@outlet}" }

pub fn Step.words(self) -> Text {
  match self {
    :file(item, paragraphs) => {
      words = paragraphs.map(((name, sources)) => {
        cited = sources.map(source => "{source.item}@{source.number}/{source.paragraph}")
        if cited.is_empty() { copy name } else { "{name}={cited.join(",")}" }
      })

      "FILE {item} {words.join(" ")}"
    }
    :embargo(scope, hour) => "EMBARGO {scope.words()} {hour_text(hour)}"
    :lift(scope) => "LIFT {scope.words()}"
    :withdraw(scope) => "WITHDRAW {scope.words()}"
    :restore(scope) => "RESTORE {scope.words()}"
    :correct(scope) => "CORRECT {scope.subject()}"
    :cancel(item, number) => "CANCEL {item} {number}"
    :delayed => panic("the desk gives no such instruction")
  }
}
