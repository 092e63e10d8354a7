import sim

const test_regions: List<Name> = ["uk", "us"]

fn refusal_of(request: Str) -> Text {
  _ = parse(request, test_regions) catch refusal { return refusal_text(refusal) }
  "accepted"
}

fn fault_in(instruction: Str) -> Fault? {
  _ = parse_instruction(instruction, test_regions) catch fault { return fault }
  none
}

test "a tag is a short word" {
  expect cut_tag("Q-1 ASK a uk post") == ("Q-1", "ASK a uk post")
  expect cut_tag(each("", " ASK", "a\nb ASK", "é ASK")) is none
  expect cut_tag("{"t".repeat(32)} ASK") is not none and cut_tag("{"t".repeat(33)} ASK") is none
  expect cut_tag(['t', ' ', 0xff]) is none
}

test "a request is one question, or DESK and at least one instruction" {
  expect refusal_of(each("ASK a uk post", "ASK a@1 uk post\r\n", "DESK\r\n1 FILE a p\r\n"))
    == "accepted"
  expect refusal_of(each("", "HELLO", "ASK a uk", "ASK a uk post x", "ASK a uk post\nx", "DESK\n"))
    == "REFUSED syntax line 1"
  expect refusal_of("DESK\n1 FILE a p\n\n2 FILE b p") == "REFUSED syntax line 3"
}

test "a RUN names a revision, and any WITHOUT is followed by names" {
  expect refusal_of(each("RUN a@1 uk post", "RUN a@1 uk post WITHOUT p q\r\n")) == "accepted"
  for request in [
    "a uk post",
    "a@1 uk",
    "a@1 uk post WITHOUT",
    "a@1 uk post p q",
    "a@1 uk post\nx",
  ] {
    expect refusal_of("RUN {request}") == "REFUSED syntax line 1"
  }

  expect refusal_of("RUN a@1 uk post\n2 LIFT a * *") == "REFUSED syntax line 1"
  expect refusal_of("RUN a@1 uk post WITHOUT p Q") == "REFUSED name line 1"
  for words in ["A@1 uk post", "a@ uk post", "a@0 uk post", "a@1 fr post", "a@1 uk *"] {
    expect refusal_of("RUN {words}") == refusal_of("ASK {words}")
  }
}

test "a RECALL names a subject, and any AFTER is followed by a revision, a region and an outlet" {
  expect refusal_of(each("RECALL a", "RECALL a/p AFTER b@1 uk post\r\n")) == "accepted"
  for words in [
    "",
    "a b",
    "a AFTER",
    "a AFTER b uk post",
    "a AFTER b@1 uk",
    "a AFTER b@1 uk post x",
  ] {
    expect refusal_of("RECALL {words}") == "REFUSED syntax line 1"
  }

  for words in ["a@1", "a/", "a/p/q", "*", "a AFTER B@1 uk post", "a AFTER b@1 uk *"] {
    expect refusal_of("RECALL {words}") == "REFUSED name line 1"
  }

  expect refusal_of("RECALL a AFTER b@0 uk post") == "REFUSED number line 1"
  expect refusal_of("RECALL a AFTER b@1 * post") == "REFUSED region line 1"
}

test "a name has one spelling, and at most 64 bytes" {
  expect refusal_of(each("ASK A uk post", "ASK a uk Post", "ASK a uk *", "ASK @1 uk post"))
    == "REFUSED name line 1"
  expect fault_in("1 FILE urn:wire:a_1.b-2 {"p".repeat(64)}") is none
  expect fault_in("1 FILE a {"p".repeat(65)}") == :name
}

test "a number is a positive Int" {
  digits = each("0", "-1", "+1", "x", "9223372036854775808")
  expect fault_in("{digits} FILE a p") == :number
  expect refusal_of("ASK a@{digits} uk post") == "REFUSED number line 1"
  expect fault_in("9223372036854775807 FILE a p") is none
}

test "a revision has from 1 to 500 paragraphs, with different names" {
  most = List.filled_by(500, i => "p{i}").join(" ")
  expect fault_in("1 FILE a {most}") is none
  expect fault_in("1 FILE a {most} extra") == :paragraphs
  expect fault_in(each("1 FILE a", "1 FILE a p q p")) == :paragraphs
}

test "a region has to be one of the server's, and a question names just one" {
  expect refusal_of("ASK a {each("gb", "UK", "*", "u", "uk2")} post") == "REFUSED region line 1"
  expect fault_in("1 LIFT a gb *") == :region
}

test "an embargo has a time with a zone, and a lift has none" {
  expect fault_in("1 EMBARGO a * * {each("noon", "2027-03-01T12:00:00", "2027-02-30T12:00:00Z")}")
    == :time
  expect fault_in(each("1 EMBARGO a * *", "1 LIFT a * * 2027-03-01T12:00:00Z", "1 LIFT a"))
    == :syntax
  expect fault_in(each("1 LIFT a@1 * *", "1 LIFT a/ * *", "1 LIFT a/p/q * *")) == :name
}

test "a source is a paragraph of an earlier revision" {
  expect fault_in("5 FILE a p=b@4/p,a@1/q") is none
  expect fault_in("5 FILE a p={each("", "b", "b@4", "b/p", "b@4/p,", "a@5/q", "b@6/p")}") == :source
}

test "a correction is for every region and outlet" {
  expect fault_in("1 CORRECT a/p") is none and fault_in("1 CORRECT a/p uk *") == :syntax
}

test "a CANCEL names an item, and a number below its own" {
  expect fault_in(each("5 CANCEL a 4", "5 CANCEL a 1")) is none
  expect fault_in("5 CANCEL a {each("5", "6", "0", "-1", "x", "9223372036854775808")}") == :number
  expect fault_in("5 CANCEL {each("a/p", "a@1", "A", "*")} 4") == :name
  expect fault_in(each("5 CANCEL", "5 CANCEL a", "5 CANCEL a 3 4")) == :syntax
}

test "no message makes the parser panic" (bytes: List<u8>, verb: Text, words: List<Text>) {
  _ = cut_tag(bytes)
  _ = refusal_of("ASK {words.join(" ")}")
  _ = refusal_of("RECALL {each("", "a AFTER")} {words.join(" ")}")
  _ = refusal_of("RUN {each("", "a@1 uk post WITHOUT")} {words.join(" ")}")
  _ = refusal_of("DESK\n9 {each(verb, "FILE", "EMBARGO", "CORRECT", "CANCEL")} {words.join(" ")}")
}

// ## Round trips
// The proofs begin with what the parser returns, so a source or a part of a name that it dropped
// would clear a story unnoticed.

fn random_name() -> Name {
  letters = "abcdefghijklmnopqrstuvwxyz0123456789-_.:".char_list()
  Name.of(List.filled_by(1 + Sim.below(64), _ => "{sim.one_of(letters)}").join(""))
    else panic("it's a name")
}

fn random_number(below: Int) -> Number { 1 + Sim.below(below - 1) }

// Returns a paragraph and how it's written.
fn random_paragraph(name: Name, number: Number, max_sources: Int) -> (Paragraph, Text) {
  sources = List.filled_by(Sim.below(max_sources + 1), _ => ParagraphId {
    revision: RevisionId { item: random_name(), number: random_number(number) },
    name: random_name(),
  })

  cited = sources.map(source => "{source.revision.item}@{source.revision.number}/{source.name}")
  text = if cited.is_empty() { "{name}" } else { "{name}={cited.join(",")}" }
  (Paragraph { name, sources }, text)
}

test "a revision is read as it was written" (_seed: Int) {
  item = random_name()
  number = 1 + random_number(sim.one_of([10, Int.max_value()]))
  (count, max_sources) = sim.one_of([(1, 400), (5, 5), (100, 2)])
  names = Set.of(List.filled_by(count, _ => random_name())).keys()
  written = names.map(name => random_paragraph(name, number, max_sources))
  line = "{number} FILE {item} {written.map(each => each.1).join(" ")}"
  revision = Revision { paragraphs: written.map(each => each.0) }
  expect parse("DESK\n{line}", test_regions)
    == :desk([Instruction { number, item, order: :file(revision) }])
}

fn or_none(name: Name) -> Name? {
  if Sim.below(3) == 0 { none } else { name }
}

test "a ruling is read as it was written" (number: Number, _seed: Int) {
  item = random_name()
  paragraph = or_none(random_name())
  regions: List<Name> = [random_name(), random_name()]
  region = or_none(sim.one_of(regions))
  outlet = or_none(random_name())
  subject = if paragraph is some(name) { "{item}/{name}" } else { "{item}" }
  scope = "{subject} {region else "*"} {outlet else "*"}"

  // That's nearly to the year 9999.
  end = Moment.epoch() + 1us * Sim.below(250_000_000_000_000_000)
  rulings = [
    Ruling { paragraph, region, outlet, action: :embargo(end) },
    Ruling { paragraph, region, outlet, action: :lift },
    Ruling { paragraph, region, outlet, action: :withdraw },
    Ruling { paragraph, region, outlet, action: :restore },
    Ruling { paragraph, region: none, outlet: none, action: :correct },
  ]
  request = """
    DESK
    {number} EMBARGO {scope} {time.format(end)}
    {number} LIFT {scope}
    {number} WITHDRAW {scope}
    {number} RESTORE {scope}
    {number} CORRECT {subject}
    """
  expect parse(request, regions)
    == :desk(rulings.map(ruling => Instruction { number, item, order: :rule(ruling) }))
}

test "a CANCEL is read as it was written" (_seed: Int) {
  item = random_name()
  number = 1 + random_number(sim.one_of([10, Int.max_value()]))
  earlier = random_number(number)
  expect parse("DESK\n{number} CANCEL {item} {earlier}", test_regions)
    == :desk([Instruction { number, item, order: :cancel(earlier) }])
}

test "a question is read as it was written" (number: Number?, _seed: Int) {
  item = random_name()
  audience = Audience { region: random_name(), outlet: random_name() }
  subject = if number is some(revision) { "{item}@{revision}" } else { "{item}" }
  expect parse("ASK {subject} {audience.region} {audience.outlet}", [audience.region])
    == :ask(Question { item, number, audience })
}

fn random_run() -> RunId {
  RunId {
    revision: RevisionId { item: random_name(), number: random_number(Int.max_value()) },
    audience: Audience { region: random_name(), outlet: random_name() },
  }
}

fn RunId.words(self) -> Text {
  "{@revision.item}@{@revision.number} {@audience.region} {@audience.outlet}"
}

test "a RUN is read as it was written" (_seed: Int) {
  run = random_run()
  without = List.filled_by(Sim.below(4), _ => random_name())
  cut = if without.is_empty() { "" } else { " WITHOUT {without.join(" ")}" }
  expect parse("RUN {run.words()}{cut}", [run.audience.region]) == :run(Proposal { run, without })
}

test "a RECALL is read as it was written" (_seed: Int) {
  subject = Subject { item: random_name(), paragraph: or_none(random_name()) }
  place = random_run()
  words = if subject.paragraph is some(name) { "{subject.item}/{name}" } else { "{subject.item}" }
  expect parse("RECALL {words}", []) == :recall(Inquiry { subject, after: none })
  expect parse("RECALL {words} AFTER {place.words()}", [place.audience.region])
    == :recall(Inquiry { subject, after: place })
}
