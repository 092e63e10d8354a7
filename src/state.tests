// No save breaks the store's rules, so only these tests would notice if one were weakened.

const lift = Ruling { paragraph: none, region: none, outlet: none, action: :lift }

fn revision_with(name: Name) -> Revision {
  Revision { paragraphs: [items.Paragraph { name, sources: [] }] }
}

// Returns whether the rules allow this edit to a State that has one revision and one ruling.
fn is_allowed(make_edit: fn(edit State)) -> Bool {
  var before = State.new()
  before.revisions.put(("report", 1), revision_with("lead"))
  before.rulings.put(("report", 2), Ruling { ..lift, action: :withdraw })

  var after = copy before, tx = saved_state.fake_tx("", Moment.epoch())
  make_edit(edit after)
  saved_state.run_rules(before, after, edit tx)
  tx.broken_rule is none
}

test "a revision may be added, but not changed or removed" {
  expect is_allowed(state => state.revisions.put(("report", 3), revision_with("body")))
  expect not is_allowed(state => state.revisions.put(("report", 1), revision_with("body")))
  expect not is_allowed(state => state.revisions.remove(("report", 1)))
}

test "a ruling may be added, but not changed or removed" {
  expect is_allowed(state => state.rulings.put(("report", 3), lift))
  expect not is_allowed(state => state.rulings.put(("report", 2), lift))
  expect not is_allowed(state => state.rulings.remove(("report", 2)))
}
