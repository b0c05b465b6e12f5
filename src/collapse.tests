fn second(n: Int) -> Moment { Moment.epoch() + 1s * n }

// The updates that are given if no file turns out to be open.
fn Collapser.settle_all(edit self, now: Moment) -> List<Update> {
  for file in @quiet_files(now) { @notice(file, :found_closed, now) }
  @take_settled(now + catch_up)
}

// Plays one event a second on one file, and returns the second of each update.
fn update_seconds(events: [Event]) -> List<Int> {
  var collapser = Collapser.new(30s)
  for at, event in events { collapser.notice("report", event, second(at)) }
  collapser.settle_all(second(events.size + 30)).map(update => update.at.seconds())
}

expect update_seconds([:writing, :writing, :closed]) == [2]
expect update_seconds([:writing, :closed, :writing, :closed]) == [3]
expect update_seconds([:writing, :closed, :closed]) == [1]
expect update_seconds([:moved_away, :arrived]) == [1]
expect update_seconds([:closed]) == []
expect update_seconds([:writing, :closed, :removed]) == []
expect update_seconds([:writing, :closed, :moved_away, :removed]) == [1]
expect update_seconds([:arrived, :found_open]) == []
expect update_seconds([:arrived, :found_open, :closed]) == [0]
expect update_seconds([:arrived, :found_open, :writing, :closed]) == [3]
expect update_seconds([:arrived_open]) == []
expect update_seconds([:arrived_open, :closed]) == [0]
expect update_seconds([:arrived, :found_unfinished]) == []
expect update_seconds([:arrived, :found_unfinished, :closed]) == [2]

test "a write that's heard of just after its file was found closed is part of the same save" {
  var collapser = Collapser.new(30s)
  collapser.notice("report", :arrived, second(0))
  collapser.notice("report", :found_closed, second(30))
  expect collapser.take_settled(second(30)) == []
  collapser.notice("report", :writing, second(30))
  collapser.notice("report", :closed, second(30))
  expect collapser.settle_all(second(59)) == []
  expect collapser.settle_all(second(60)) == [Update { file: "report", at: second(30) }]
}

test "a file that's opened again isn't asked about until it has been left alone" {
  var collapser = Collapser.new(30s)
  collapser.notice("report", :arrived, second(0))
  collapser.notice("report", :closed, second(20))
  expect collapser.quiet_files(second(49)) == []
  expect collapser.settle_all(second(50)) == [Update { file: "report", at: second(0) }]
}

test "a file that's still being written isn't an update" (earlier: List<Event>) {
  expect update_seconds(earlier + [:writing]) == []
}

test "an update is given once, when it has settled, and in order" {
  var collapser = Collapser.new(30s)
  collapser.notice("slow", :writing, second(0))
  collapser.notice("quick", :arrived, second(1))
  collapser.notice("slow", :closed, second(2))
  expect collapser.settle_all(second(30)) == []
  expect collapser.settle_all(second(32)).map(update => update.file) == ["quick", "slow"]
  expect collapser.settle_all(second(99)) == []
}

test "a folder takes its files with it" {
  var collapser = Collapser.new(30s)
  collapser.notice("out/a", :arrived, second(0))
  collapser.notice("outer/a", :arrived, second(1))
  collapser.notice_below("out", :moved_away, second(2))
  expect collapser.settle_all(second(40)).map(update => update.was_moved_away) == [true, false]
}

expect is_scratch("in/.enroll.csv.Xa3b") and is_scratch("~$census.xlsx") and is_scratch("a.csv.TMP")
expect not is_scratch("reports/part.csv")
