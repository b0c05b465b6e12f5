import ./series

// The sources that are rejected for census.pdf, once `saved` has been carried over.
fn covered(saved: Str, files: [Text]) -> List<Text> {
  var rejected = Rejections.new()
  rejected.add((saved, "census.pdf"))
  series_by_file = Map.of(files + ["census.pdf"], file => (file, series.name_of(file)))
  pairs = rejected.carried_over(series_by_file).pairs.keys()
  expect pairs.all(pair => pair.1 == "census.pdf")
  pairs.map(pair => pair.0).sorted()
}

test "a rejection doesn't spread to a series that has none of its files" {
  expect covered(`plan_{date}-45`, ["plan_2026-45", "plan_2026"]) == [`plan_{date}-45`]
}

test "a rejection covers each series that its files have gone to" {
  expect covered(`plan_{date}-27`, ["plan_2020-27", "plan_2026-27", "plan_2026-45"])
    == [`plan_{date}`, `plan_{date}-27`]
}

test "a lost file's new dates are found beside a date that can't be guessed" {
  // This was once 010827Fall2026.
  expect covered(`010827{date}`, []).has(`{date}{date}`)
}
