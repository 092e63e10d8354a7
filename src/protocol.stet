// Reads requests and writes replies. README.md describes them.
import ./clearance { Answer, Question }
import ./items { Name, Number, Paragraph, Revision, RevisionId }
import ./state { Instruction }

const max_tag_size = 32
const tag_bytes = ascii_set_where(c => c is 'a'..='z' | 'A'..='Z' | '0'..='9' | '-' | '_')

pub type Request = ask(Question) | desk(List<Instruction>)

// Why a request was refused. The client gets the case's name.
pub type Fault =
  | syntax      // There's no such request or instruction, or it has too many or too few words.
  | name        // A name is empty or too long, or has a character that isn't allowed.
  | number      // An instruction's or a revision's number isn't a positive integer.
  | paragraphs  // A revision has no paragraphs, too many, or two with the same name.
  | denied      // Instructions weren't signed with the desk's key.
  | conflict    // A different instruction about this item already has that number.

// Lines are counted from 1.
pub data Refusal { fault: Fault, line: Int }

// An instruction is on the line after this many others, since DESK has the first.
pub fn line_of_instruction(index: Size) -> Int { index + 2 }

// Splits a message into the client's tag, which the reply repeats, and the request.
pub fn cut_tag(message: [u8]) -> (Str, Str)? {
  (tag, request) = (try message.utf8()).cut(' ')
  if not (1 <= tag.size <= max_tag_size and tag.bytes.all(b => tag_bytes.has(b))) { return none }
  (tag, request else "")
}

pub fn parse(request: Str) -> Request fails Refusal {
  lines = request.trim_end().lines()
  match (lines.first() else "").words().list() {
    ["ASK", item, region, outlet] if lines.size == 1 =>
      :ask(parse_question(item, region, outlet) catch fault { fail Refusal { fault, line: 1 } })
    ["DESK"] if lines.size > 1 => :desk(parse_instructions(lines[1..]))
    else => fail Refusal { fault: :syntax, line: 1 }
  }
}

fn parse_question(subject: Str, region: Str, outlet: Str) -> Question fails Fault {
  (item, number) = subject.cut('@')
  Question {
    item: parse_name(item),
    number: number.map(digits => parse_number(digits)),
    region: parse_name(region),
    outlet: parse_name(outlet),
  }
}

fn parse_instructions(lines: [Str]) -> List<Instruction> fails Refusal {
  var instructions = List<Instruction>()
  for index, line in lines {
    instruction = parse_instruction(line) catch fault {
      fail Refusal { fault, line: line_of_instruction(index) }
    }

    instructions.push(instruction)
  }

  instructions
}

fn parse_instruction(line: Str) -> Instruction fails Fault {
  words = line.words().list()
  [digits, "FILE", item, ..] = words[..] else fail :syntax
  number = parse_number(digits)
  Instruction { number, item: parse_name(item), order: :file(parse_revision(words[3..])) }
}

fn parse_revision(words: [Str]) -> Revision fails Fault {
  if not (1 <= words.size <= items.max_paragraphs) { fail :paragraphs }
  paragraphs = words.map(word => Paragraph { name: parse_name(word) })
  if Set.of(paragraphs.map(paragraph => paragraph.name)).size < paragraphs.size { fail :paragraphs }
  Revision { paragraphs }
}

fn parse_name(word: Str) -> Name fails Fault { Name.of(word) else fail :name }

fn parse_number(digits: Str) -> Number fails Fault {
  Number.of(digits.parse_digits(10) else fail :number) else fail :number
}

// ## Replies

pub fn answer_text(answer: Answer) -> Text {
  match answer {
    :unknown => "UNKNOWN"
    :clear(id) => "CLEAR {revision_text(id)}"
  }
}

pub fn refusal_text(refusal: Refusal) -> Text { "REFUSED {refusal.fault.name} line {refusal.line}" }

fn revision_text(id: RevisionId) -> Text { "{id.item}@{id.number}" }
