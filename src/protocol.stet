// Reads requests and writes replies. README.md describes them.
import time
import ./clearance { Answer, Held, Question }
import ./items { Name, Number, Paragraph, ParagraphId, Revision, RevisionId, Subject }
import ./permits { Proposal }
import ./recall { Inquiry, Notice, Page }
import ./rulings { Action, Audience, Restriction, Ruling }
import ./runs { RunId }
import ./state { Instruction }

pub const max_datagram_size = 65_507  // The most that UDP carries over IPv4.

const max_tag_size = 32
const tag_bytes = ascii_set_where(c => c is 'a'..='z' | 'A'..='Z' | '0'..='9' | '-' | '_')

pub type Request = ask(Question) | run(Proposal) | recall(Inquiry) | desk(List<Instruction>)

// Why a request was refused. The client gets the case's name.
pub type Fault =
  | syntax      // There's no such request or instruction, or it has too many or too few words.
  | name        // A name is empty or too long, or has a character that isn't allowed.
  | number      // An instruction's or a revision's number isn't a positive integer. Or a CANCEL
                // names one that isn't below its own.
  | region      // The region isn't one of the server's.
  | time        // A time isn't in RFC 3339's form.
  | paragraphs  // A revision has no paragraphs, too many, or two with the same name. Or a RUN
                // leaves out one that its revision lacks, one twice, or all of them.
  | source      // A source isn't ITEM@NUMBER/PARAGRAPH, with a number below the instruction's.
  | denied      // Instructions or a RECALL weren't signed with the desk's key.
  | conflict    // A different instruction about this item already has that number.

// Lines are counted from 1.
pub data Refusal { fault: Fault, line: Int }

// DESK has the first line, so the instructions begin on the second.
pub fn line_of_instruction(index: Size) -> Int { index + 2 }

// Splits a message into the client's tag, which the reply repeats, and the request.
pub fn cut_tag(message: [u8]) -> (Str, Str)? {
  (tag, request) = (try message.utf8()).cut(' ')
  if not (1 <= tag.size <= max_tag_size and tag.bytes.all(b => tag_bytes.has(b))) { return none }
  (tag, request else "")
}

pub fn parse(request: Str, regions: [Name]) -> Request fails Refusal {
  lines = request.trim_end().lines()
  match (lines.first() else "").words().list() {
    ["DESK"] if lines.size > 1 => :desk(parse_instructions(lines[1..], regions))
    words if lines.size == 1 => parse_line(words, regions) catch fault {
      fail Refusal { fault, line: 1 }
    }
    else => fail Refusal { fault: :syntax, line: 1 }
  }
}

fn parse_line(words: [Str], regions: [Name]) -> Request fails Fault {
  match words {
    ["ASK", item, region, outlet] => :ask(parse_question(item, region, outlet, regions))
    ["RUN", revision, region, outlet] | ["RUN", revision, region, outlet, "WITHOUT", _, ..] => {
      run = parse_run(revision, region, outlet, regions)
      without = if words.size > 4 { words[5..].map(word => parse_name(word)) } else { [] }
      :run(Proposal { run, without })
    }
    ["RECALL", subject] => :recall(Inquiry { subject: parse_subject(subject), after: none })
    ["RECALL", subject, "AFTER", revision, region, outlet] => {
      // The place may be a run in a region that's since been dropped, so the caller checks it.
      after = parse_run(revision, region, outlet, [Name.of(region) else fail :region])
      :recall(Inquiry { subject: parse_subject(subject), after })
    }
    else => fail :syntax
  }
}

fn parse_run(revision: Str, region: Str, outlet: Str, regions: [Name]) -> RunId fails Fault {
  (item, some(digits)) = revision.cut('@') else fail :syntax
  RunId {
    revision: RevisionId { item: parse_name(item), number: parse_number(digits) },
    audience: Audience { region: parse_region(region, regions), outlet: parse_name(outlet) },
  }
}

fn parse_subject(word: Str) -> Subject fails Fault {
  (item, paragraph) = word.cut('/')
  Subject { item: parse_name(item), paragraph: paragraph.map(name => parse_name(name)) }
}

fn parse_question(subject: Str, region: Str, outlet: Str, regions: [Name]) -> Question fails Fault {
  (item, number) = subject.cut('@')
  Question {
    item: parse_name(item),
    number: number.map(digits => parse_number(digits)),
    audience: Audience { region: parse_region(region, regions), outlet: parse_name(outlet) },
  }
}

fn parse_instructions(lines: [Str], regions: [Name]) -> List<Instruction> fails Refusal {
  claim if succeeds { result.size == lines.size }  // No line is passed over.

  var instructions = List<Instruction>()
  for index, line in lines {
    instruction = parse_instruction(line, regions) catch fault {
      fail Refusal { fault, line: line_of_instruction(index) }
    }

    instructions.push(instruction)
  }

  instructions
}

fn parse_instruction(line: Str, regions: [Name]) -> Instruction fails Fault {
  words = line.words().list()
  [digits, verb, subject, ..] = words[..] else fail :syntax
  number = parse_number(digits)
  if verb == "FILE" {
    return Instruction {
      number,
      item: parse_name(subject),
      order: :file(parse_revision(words[3..], number)),
    }
  }

  if verb == "CANCEL" {
    [earlier] = words[3..] else fail :syntax
    item = parse_name(subject)
    taken_back = parse_number(earlier)
    if taken_back >= number { fail :number }
    return Instruction { number, item, order: :cancel(taken_back) }
  }

  (action, region, outlet) = match (verb, words[3..]) {
    ("EMBARGO", [region, outlet, end]) =>
      (Action.embargo(time.parse(end) else fail :time), region, outlet)
    ("LIFT", [region, outlet]) => (Action.lift, region, outlet)
    ("WITHDRAW", [region, outlet]) => (Action.withdraw, region, outlet)
    ("RESTORE", [region, outlet]) => (Action.restore, region, outlet)
    ("CORRECT", []) => (Action.correct, "*", "*")
    else => fail :syntax
  }

  (item, paragraph) = subject.cut('/')
  ruling = Ruling {
    paragraph: paragraph.map(word => parse_name(word)),
    region: if region == "*" { none } else { parse_region(region, regions) },
    outlet: if outlet == "*" { none } else { parse_name(outlet) },
    action,
  }

  Instruction { number, item: parse_name(item), order: :rule(ruling) }
}

fn parse_revision(words: [Str], number: Number) -> Revision fails Fault {
  if not (1 <= words.size <= items.max_paragraphs) { fail :paragraphs }
  paragraphs = words.map(word => parse_paragraph(word, number))
  if Set.of(paragraphs.map(paragraph => paragraph.name)).size < paragraphs.size { fail :paragraphs }
  Revision { paragraphs }
}

fn parse_paragraph(word: Str, number: Number) -> Paragraph fails Fault {
  (name, list) = word.cut('=')
  sources = list.map(text => text.split(',').map(source => parse_source(source))) else []
  if sources.any(source => source.revision.number >= number) { fail :source }
  Paragraph { name: parse_name(name), sources }
}

fn parse_source(word: Str) -> ParagraphId fails Fault {
  (item, some(rest)) = word.cut('@') else fail :source
  (digits, some(name)) = rest.cut('/') else fail :source
  revision = RevisionId { item: parse_name(item), number: parse_number(digits) }
  ParagraphId { revision, name: parse_name(name) }
}

// If any name would do, an embargo on "gb" wouldn't stop a publisher who asks about "uk".
fn parse_region(word: Str, regions: [Name]) -> Name fails Fault {
  regions.first_where(region => region == word) else fail :region
}

fn parse_name(word: Str) -> Name fails Fault { Name.of(word) else fail :name }

fn parse_number(digits: Str) -> Number fails Fault {
  Number.of(digits.parse_digits(10) else fail :number) else fail :number
}

// ## Replies

pub fn answer_text(answer: Answer) -> Text {
  claim result.starts_with("CLEAR ") == (answer.restriction is :free)
  claim result.starts_with("WAIT ") == (answer.restriction is :until(_))
  claim result.starts_with("CUT ") == (answer.restriction is :barred(_))

  subject = "{answer.revision.item}@{answer.revision.number}"
  var text = match answer.restriction {
    :free => "CLEAR {subject}"
    :until(end) => "WAIT {subject} {time.format(end)}"
    :barred(_) => "CUT {subject}"
  }

  for held in answer.held { text.add(held_text(held)) }

  text
}

pub fn runs_text(page: Page) -> Text {
  claim result.starts_with("RUNS")
  claim result.starts_with("RUNS MORE") == page.has_more
  claim (result == "RUNS") == (page.notices.is_empty() and not page.has_more)

  var text: Text = runs_heading(page.has_more)
  for notice in page.notices { text.add(notice_line(notice)) }

  text
}

pub fn runs_heading(has_more: Bool) -> Str {
  if has_more { "RUNS MORE" } else { "RUNS" }
}

// It begins with the newline that ends the line before.
pub fn notice_line(notice: Notice) -> Text {
  claim result.starts_with("\n")

  RunId { revision, audience } = notice.run
  var text = "\n{revision.item}@{revision.number} {audience.region} {audience.outlet}"
  for held in notice.hit { text.add(held_text(held)) }

  text
}

fn held_text(held: Held) -> Text { " {held.paragraph}={restriction_text(held.restriction)}" }

fn restriction_text(restriction: Restriction) -> Text {
  match restriction {
    :free => panic("a paragraph that's free isn't held")
    :until(end) => time.format(end)
    :barred(bar) => bar.name
  }
}

// `unfiled` has the positions of the instructions that name something which isn't on file.
pub fn saved_text(unfiled: [Size]) -> Text {
  claim result.starts_with("SAVED")
  claim (result == "SAVED") == unfiled.is_empty()

  if unfiled.is_empty() { return "SAVED" }
  lines = unfiled.map(index => "{line_of_instruction(index)}")
  "SAVED unfiled {lines.join(" ")}"
}

pub fn refusal_text(refusal: Refusal) -> Text { "REFUSED {refusal.fault.name} line {refusal.line}" }
