import ./made_up { as_of, daily, day, irregular, later, watched }

fn flows(timelines: [Timeline], rejected: Rejections = Rejections.new()) -> List<(Text, Text)> {
  build(timelines, rejected, as_of(day(99)))
    .filter(found => found.verdict is :likely)
    .map(found => found.pair.names())
}

test "a chain has no shortcut, and bystanders are left out" {
  extracts = irregular(30)
  cleaned = later(extracts, 10m, 3m, 2)
  expect flows([
    watched("extract", extracts),
    watched("clean", cleaned),
    watched("report", later(cleaned, 20m, 3m, 3)),
    watched("backup", daily(30, 2h)),
    watched("log", daily(30, 3h)),
  ]) == [("extract", "clean"), ("clean", "report")]
}

test "two reports of one extract don't feed each other" {
  extracts = irregular(30)
  expect flows([
    watched("extract", extracts),
    watched("quick", later(extracts, 10m, 3m, 2)),
    watched("slow", later(extracts, 20m, 3m, 3)),
  ]) == [("extract", "quick"), ("extract", "slow")]
}

test "a direct flow stays beside a detour that doesn't account for all of it" {
  extracts = irregular(30)
  cleaned = later(extracts[..10] + extracts[12..], 10m, 3m, 2)
  expect flows([
    watched("extract", extracts),
    watched("clean", cleaned),
    watched("report", later(extracts[10..12], 31m) + later(cleaned, 20m)),
  ]).has(("extract", "report"))
}

test "a report can have two sources" {
  grades = later(daily(20, 1h), 0s, 5h, 2)
  extracts = irregular(20)
  expect flows([
    watched("extract", extracts),
    watched("grades", grades),
    watched("report", later(extracts + grades, 5m)),
  ]) == [("extract", "report"), ("grades", "report")]
}

test "no amount of evidence brings back a rejected connection" {
  extracts = irregular(each(6, 90))
  timelines = [watched("extract", extracts), watched("report", later(extracts, 5m))]
  var rejected = Rejections.new()
  rejected.add(("report", "extract"))
  expect flows(timelines, rejected) == [("extract", "report")]
  rejected.add(("extract", "report"))
  expect build(timelines, rejected, as_of(day(99))).is_empty()
}
