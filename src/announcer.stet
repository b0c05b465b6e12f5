// Prints each warning once, while the watcher runs. It works from the saved state, as `check` does,
// so it sees rejections, confirmations and renames as soon as staff make them.
import cores
import io
import tasks
import ./confirmations { Confirmation }
import ./knowledge { Knowledge }
import ./show
import ./state { State }

// `since` is the time of the source's update that the target should have followed.
data Message {
  source: Text,
  target: Text,
  since: Moment,
  earlier_names: (List<Text>, List<Text>),
  confirmation: Confirmation?,
  is_scheduled: Bool,  // It may only share a schedule, and its target had no confirmed source.
  text: Text,
}

fn Message.current_names(self, known: Knowledge) -> (Text, Text) {
  known.history.renames.current_pair((@source, @target))
}

// These change with any rename of either series, even one that leaves it its name.
fn earlier_names(pair: (Text, Text), known: Knowledge) -> (List<Text>, List<Text>) {
  (known.history.earlier_names_of(pair.0), known.history.earlier_names_of(pair.1))
}

// Whether its report is still stale, and its connection hasn't been rejected.
fn Message.stands(self, known: Knowledge) -> Bool {
  names = @current_names(known)
  target = known.timelines.first_where(each => each.name == names.1) else return false
  @since <= known.context.now  // The clock may have been ahead.
    and not target.has_changed_since(@since)
    and not known.rejected.pairs.has(names)
}

// Whether staff have since confirmed, unconfirmed or renamed something that bears on it.
fn Message.is_outdated(self, known: Knowledge) -> Bool {
  known.confirmed.pairs.get((@source, @target)) != @confirmation
    or (@is_scheduled and known.confirmed.targets().has(@target))
    or earlier_names(@current_names(known), known) != @earlier_names
}

// An outdated message is still in force if its connection warns on the new terms too.
fn Message.renewed(self, known: Knowledge, current: [Message]) -> Message? {
  if not @stands(known) { return none }
  if not @is_outdated(known) { return self }
  current.first_where(each => (each.source, each.target) == @current_names(known))
}

// Runs until the task is canceled, or the output can't be written.
pub fn run(state: State, interval: Duration) {
  var announced = List<Message>(), pause = interval
  while tasks.sleep(pause) is :woke {
    began = Clock.monotonic()
    known = load(state) else continue
    messages = work_out_messages(known) else continue

    // While a warning stands, another source's warning about the same target isn't news.
    announced = announced.filter_map(message => message.renewed(known, messages))
    news = messages.filter(message => not announced.any(each => each.target == message.target))
    standing = still_standing(news, state) else continue
    for message in standing { io.write_stdout(message.text) }
    announced.append(standing)

    // However long the history grows, this uses about a tenth of a processor at most.
    pause = max(interval, (Clock.monotonic() - began) * 9)
  }
}

// This is done on another thread, so that events are still dated promptly meanwhile.
fn work_out_messages(known: Knowledge) -> List<Message>? {
  cores.compute(() => known.warnings().map(late => Message {
    source: late.connection.pair.source.name,
    target: late.connection.pair.target.name,
    since: late.since,
    earlier_names: earlier_names(late.connection.pair.names(), known),
    confirmation: known.confirmed.pairs.get(late.connection.pair.names()),
    is_scheduled: late.connection.verdict is :scheduled
      and not known.confirmed.targets().has(late.connection.pair.target.name),
    text: show.warning(late, known.context),
  }))
}

// A large map takes a minute to work out, in which a connection may be rejected, confirmed or
// unconfirmed, or a report refreshed or renamed. So this looks at the saved state again.
fn still_standing(messages: [Message], state: State) -> List<Message>? {
  if messages.is_empty() { return [] }  // This only saves time.
  latest = try load(state)
  messages.filter(message => message.stands(latest) and not message.is_outdated(latest))
}

fn load(state: State) -> Knowledge? {
  Knowledge.load(state) catch e {
    // The watcher should go on recording while someone mends this.
    if not tasks.is_canceled() { Log.line("can't look for overdue updates: {e}") }
    return none
  }
}
