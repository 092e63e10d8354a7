// No save breaks the store's rules, so only these tests would notice if one were weakened.

const lift = Ruling { paragraph: none, region: none, outlet: none, action: :lift }

fn revision_with(name: Name) -> Revision {
  Revision { paragraphs: [items.Paragraph { name, sources: [] }] }
}

const run_key: RunKey = ("report", 1, "uk", "post")

fn run_with(left_out: [Name], added: [Name]) -> Run {
  Run { left_out: Set.of(left_out), added: Set.of(added) }
}

// Returns whether the rules allow this edit to a State that has a row in each table.
fn is_allowed(make_edit: fn(edit State)) -> Bool {
  var before = State.new()
  before.revisions.put(("report", 1), revision_with("lead"))
  before.rulings.put(("report", 2), Ruling { ..lift, action: :withdraw })
  before.runs.put(run_key, run_with(["a", "b"], ["a"]))
  before.cancellations.put(("report", 4), 2)

  var after = copy before, tx = saved_state.fake_tx("", Moment.epoch())
  make_edit(edit after)
  saved_state.run_rules(before, after, edit tx)
  tx.broken_rule is none
}

test "a revision may be added, but not changed or removed" {
  expect is_allowed(state => state.revisions.put(("report", 3), revision_with("body")))
  expect not is_allowed(state => state.revisions.put(("report", 1), revision_with("body")))
  expect not is_allowed(state => state.revisions.remove(("report", 1)))
}

test "a ruling may be added, but not changed or removed" {
  expect is_allowed(state => state.rulings.put(("report", 3), lift))
  expect not is_allowed(state => state.rulings.put(("report", 2), lift))
  expect not is_allowed(state => state.rulings.remove(("report", 2)))
}

test "a cancellation may be added, but not changed or removed" {
  expect is_allowed(state => state.cancellations.put(("report", 5), 2))
  expect not is_allowed(state => state.cancellations.put(("report", 4), 3))
  expect not is_allowed(state => state.cancellations.remove(("report", 4)))
}

test "a run or a paragraph of one may be added, but not removed" {
  expect is_allowed(state => state.runs.put(("report", 1, "us", "post"), run_with([], [])))
  expect is_allowed(state => state.runs.put(run_key, run_with(["a", "b"], ["a", "b"])))
  expect not is_allowed(state => state.runs.put(run_key, run_with(["a", "b"], ["b"])))
  expect not is_allowed(state => state.runs.put(run_key, run_with(["a", "b", "c"], ["a"])))
  expect not is_allowed(state => state.runs.remove(run_key))
}

// ## Indexes

// Returns what a build without indexes would have saved.
pub fn unindexed(state: State) -> State {
  State {
    revisions: copy state.revisions,
    rulings: copy state.rulings,
    runs: copy state.runs,
    cancellations: copy state.cancellations,
  }
}

fn filing(item: Name, number: Number, sources: [(Name, Number, Name)]) -> Instruction {
  cited = sources.map(((other, older, name)) => ParagraphId {
    revision: RevisionId { item: other, number: older },
    name,
  })

  Instruction {
    number,
    item,
    order: :file(Revision { paragraphs: [items.Paragraph { name: "p", sources: cited }] }),
  }
}

test "older data is indexed a batch at a time, with what's saved meanwhile" {
  var state = State.new()
  state.record_all([
    filing("blog", 2, [("blog", 1, "a"), ("blog", 1, "b")]),
    filing("story", 3, [("blog", 2, "p"), ("report", 1, "q")]),
    Instruction { number: 4, item: "story", order: :rule(lift) },
    Instruction { number: 5, item: "story", order: :rule(Ruling { ..lift, outlet: "post" }) },
  ])
  state = unindexed(state)
  for _ in 0..each(0..5) { state.index_more(1) }
  state.record_all([filing("alert", 6, [("story", 3, "p")])])
  while not state.is_indexed() { state.index_more(each(1, 100)) }

  expect state.rulings_by_outlet.all().keys() == [("story", "*", 4), ("story", "post", 5)]
  expect state.citations.all().keys() == [
    ("blog", "*", 1, "blog", 2),
    ("blog", "p", 2, "story", 3),
    ("report", "q", 1, "story", 3),
    ("story", "p", 3, "alert", 6),
  ]
}
