test "an embargo ends exactly at its time" {
  end = Moment.from_seconds(1_000)
  expect Restriction.until(end).applies_at(end - 1us)
  expect not Restriction.until(end).applies_at(end)
}
