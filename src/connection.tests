import ./made_up { as_of, daily, day, irregular, later, watched }
import ./timeline { Period }

fn assessed(sources: [Moment], targets: [Moment], gaps: [Period] = []) -> (Verdict, Counts)? {
  source = watched("extract", sources, gaps)
  target = watched("report", targets, gaps)
  found = try assess(Pair { source, target }, as_of(day(9999)))
  (found.verdict, found.counts)
}

fn is_likely(sources: [Moment], targets: [Moment]) -> Bool {
  assessed(sources, targets) is some((:likely, _))
}

test "five follow-ups at varying times make a flow, and four don't" {
  expect assessed(irregular(5), later(irregular(5), 10m)) == (:likely, Counts { supporting: 5 })
  expect assessed(irregular(4), later(irregular(4), 10m)) == (:too_few, Counts { supporting: 4 })
}

test "a flow has to hold four times in five" {
  extracts = irregular(10)
  reports = later(extracts, 10m)
  expect assessed(extracts, reports[..2] + reports[4..])
    == (:likely, Counts { supporting: 8, contradicting: 2 })
  expect assessed(extracts, reports[..2] + reports[5..])
    == (:unreliable, Counts { supporting: 7, contradicting: 3 })
}

test "follow-ups that the watcher couldn't have seen aren't held against a flow" {
  extracts = irregular(10)
  reports = later(extracts, 10m)
  gaps = extracts[2..5].map(at => Period { from: at + 5m, to: at + 1h })
  expect assessed(extracts, reports[..2] + reports[5..], gaps)
    == (:likely, Counts { supporting: 7, blind: 3 })
}

test "a report that stays broken doesn't disprove its flow" {
  expect assessed(irregular(30), later(irregular(6), 10m))
    == (:likely, Counts { supporting: 6, contradicting: 24 })
}

test "nightly jobs are discounted until they've moved together on three days" {
  reruns = each(0..=3)
  runs = daily(20, 2h) + [day(3, 11h), day(9, 15h), day(16, 9h)][..reruns]
  verdict: Verdict = if reruns == 3 { :likely } else { :scheduled }
  expect assessed(runs, later(runs, 10m)) == (verdict, Counts { supporting: 20 + reruns })
}

test "jobs that both run twice on every other Monday aren't a flow" {
  runs = List.filled_by(6, n => n * 14).flat_map(n => [day(n, 8h), day(n, 14h)][..])
  expect assessed(runs, later(runs, 20m)) == (:scheduled, Counts { supporting: 12 })
}

type QuarterHour = Int where 0 <= it <= 95
type Times = List<QuarterHour> where 1 <= it.size <= 4
type Gap = Int where 1 <= it <= 100

// A day on which the jobs run. Some also have an extra run, as at the end of a quarter.
data RunDay { gap: Gap, has_extra: Bool }
type Calendar = List<RunDay> where it.size <= 20

test "jobs that keep to one timetable aren't a flow, whatever its days and times" (
  calendar: Calendar,
  times: Times,
  extra: QuarterHour,
) {
  var runs = List<Moment>(), today = 0
  for each_day in calendar {
    today += each_day.gap
    for time in Set.of(if each_day.has_extra { times + [extra] } else { copy times }) {
      runs.push(day(today, 15m * time))
    }
  }

  expect not is_likely(runs, later(runs, 10m)) and not is_likely(later(runs, 10m), runs)
}

test "a few coincidences don't outweigh the days when the target stayed put" {
  var first = daily(100, 2h), second = daily(100, 20h)
  for n in 1..each(6, 10) { first[n * 10] += 20m * n }
  for n in 1..4 { second[n * 10] += 20m * n }
  expect assessed(first, second) == (:scheduled, Counts { supporting: 100 })
}

test "unrelated jobs aren't a flow, however much their times vary" {
  days = each(7, 30, 120)
  first_jitter = each(0s, 5m, 2h)
  second_jitter = each(0s, 5m, 2h)
  for seed in 0..10 {
    first = later(daily(days, 2h), 0s, first_jitter, seed)
    second = later(daily(days, 3h), 0s, second_jitter, seed + 100)
    expect not is_likely(first, second) and not is_likely(second, first)
  }
}

test "a file that's busy in office hours isn't fed by everything" {
  for seed in 0..20 {
    busy = List.filled_by(12, n => irregular(30, seed * 100 + n + 50)).flat_map(times => times)
    expect not is_likely(irregular(30, seed), busy) and not is_likely(busy, irregular(30, seed))
  }
}

test "a nightly job that only runs after an upload is a flow" {
  days = [1, 3, 9, 10, 18, 22, 32, 35, 43, 45, 57, 60]
  uploads = days.map(n => irregular(61)[n])
  expect is_likely(uploads, days.map(n => day(n + 1, 2h)))
}

type Followed = Int where 1 <= it <= 12
type Missed = Int where 0 <= it <= 12
type Stretches = List<(Followed, Missed)> where it.size <= 6
type Saves = Int where 1 <= it <= 4

test "an outage weighs as one miss just if its pair was holding, and each miss is counted" (
  stretches: Stretches,
) {
  extracts = irregular(stretches.sum(((followed, missed)) => followed + missed) + 1)
  var reports = List<Moment>(), days = 0, weight = 0
  for (followed, missed) in stretches {
    reports += later(extracts[days..days + followed], 10m)
    days += followed + missed
    was_holding = reports.size >= 5 and reports.size >= 4 * weight
    weight += if was_holding { min(missed, 1) } else { missed }
  }

  reports.push(extracts[days] + 10m)
  source = watched("extract", extracts)
  target = watched("report", reports)
  found = assess(Pair { source, target }, as_of(day(9999))) else panic("the target follows")
  expect found.counts
    == Counts { supporting: reports.size, contradicting: extracts.size - reports.size }
  expect found.past_misses == weight
  expect (found.verdict is :likely | :scheduled) == (reports.size >= max(5, 4 * weight))
}

test "saves that share a follow-up count as one toward holding, and all count for the flow" (
  stretches: Stretches,
  saves: Saves,
) {
  last_saves = irregular(stretches.sum(((followed, missed)) => followed + missed) + 1)
  var extracts = copy last_saves, reports = List<Moment>(), days = 0, weight = 0
  for (followed, missed) in stretches {
    for at in last_saves[days..days + followed] {
      reports.push(at + 10m)
      if at > last_saves[0] {
        extracts += List.filled_by(saves - 1, n => at - 1m * (n + 1))
      }
    }

    days += followed + missed
    was_holding = reports.size >= 5 and reports.size >= 4 * weight
    weight += if was_holding { min(missed, 1) } else { missed }
  }

  source = watched("extract", extracts)
  target = watched("report", reports + [last_saves[days] + 10m])
  found = assess(Pair { source, target }, as_of(day(9999))) else panic("the target follows")
  misses = stretches.sum(((_, missed)) => missed)
  expect found.counts == Counts { supporting: extracts.size - misses, contradicting: misses }
  expect found.past_misses == weight
  expect (found.verdict is :likely | :scheduled) == (found.counts.supporting >= max(5, 4 * weight))
}

// Nightly jobs that have moved together on just three days can afford one miss at an unusual time.
test "the reruns in one outage are one miss at an unusual time, even across a blind day" {
  mended = daily(20, 2h) + [day(3, 11h), day(9, 15h), day(16, 9h)] + daily(40, 2h)[30..]
  reruns = [day(21, 13h), day(25, 17h), day(28, 7h)][..each(0..=3)]
  gaps = [Period { from: day(23), to: day(24) }][..each(0, 1)]
  extracts = mended + daily(30, 2h)[20..] + reruns
  expect assessed(extracts, later(mended, 10m), gaps) is some((:likely, _))

  // A refresh in the middle makes it two outages.
  split = assessed(extracts, later(mended + [day(22, 2h)], 10m), gaps)
  expect (split is some((:likely, _))) == (reruns.size < 2)
}

// Seconds before the last save. With the usual ten minutes, the report is still on time. Saves
// within the leeway of a minute can pass for a fixed time of day, as NOTES.md says.
type Lead = Int where 61 <= it <= 300
type Leads = List<Lead> where it.size <= 6
type Drafts = List<Leads> where it.size == 8

test "a source's earlier saves count for its flow, and don't change how it moved" (
  drafts: Drafts,
  seed: u8,
) {
  last_saves = if each(true, false) { irregular(9, seed) } else { daily(9, 2h) }
  var saves = copy last_saves
  for index, leads in drafts {
    for lead in Set.of(leads) { saves.push(last_saves[index + 1] - 1s * lead) }
  }

  target = watched("report", later(last_saves, 10m))
  once = watched("extract", last_saves)
  often = watched("extract", saves)
  plain = assess(Pair { source: once, target }, as_of(day(99))) else panic("the target follows")
  found = assess(Pair { source: often, target }, as_of(day(99))) else panic("the target follows")
  expect found.counts == Counts { supporting: saves.size }
  expect found.verdict == plain.verdict
}

// A run at one of the calendar's two times, which may start up to a minute late.
type Lag = Int where 0 <= it <= 60
data Run { gap: Gap, is_first_time: Bool, lag: Lag }
type Runs = List<Run> where it.size <= 30

test "jobs that only ever run at two times of day aren't a flow, whatever their days" (
  calendar: Runs,
  first: QuarterHour,
  second: QuarterHour,
) {
  var runs = List<Moment>(), today = 0
  for run in calendar {
    today += run.gap
    time = 15m * if run.is_first_time { first } else { second }
    runs.push(day(today, time - 30s + 1s * run.lag))  // So a run at midnight can be on either side.
  }

  expect not is_likely(runs, later(runs, 10m))
}

test "a third time of day makes a flow, if it's more than the leeway from the others" {
  shift = each(-61s, -60s, 0s, 60s, 61s, 3h)
  var runs = List.filled_by(12, n => day(n * 7 + n % 2 * 3, if n % 2 == 0 { 0h } else { 14h }))
  runs[6] += shift
  expect is_likely(runs, later(runs, 10m)) == (shift.abs() > 1m)
}
