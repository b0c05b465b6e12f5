// Prints each warning once, while the watcher runs. It works from the saved state, as `check` does,
// so it sees rejections as soon as staff make them.
import cores
import io
import tasks
import ./knowledge { Knowledge }
import ./show
import ./state { State }

// An overdue target, and the time of the update that it should have followed.
type Miss = (Text, Moment)

data Message { source: Text, target: Text, since: Moment, text: Text }

fn Message.miss(self) -> Miss { (@target, @since) }

// Runs until the task is canceled, or the output can't be written.
pub fn run(state: State, interval: Duration) {
  var announced = Set<Miss>(), pause = interval
  while tasks.sleep(pause) is :woke {
    began = Clock.monotonic()
    messages = work_out_messages(state) else continue
    news = messages.filter(message => not announced.has(message.miss()))
    standing = still_standing(news, state) else continue
    for message in standing { io.write_stdout(message.text) }
    announced = Set.of(messages.map(message => message.miss()))

    // However long the history grows, this uses about a tenth of a processor at most.
    pause = max(interval, (Clock.monotonic() - began) * 9)
  }
}

fn work_out_messages(state: State) -> List<Message>? {
  known = try load(state)

  // On another thread, so that events are still dated promptly meanwhile.
  cores.compute(() => known.warnings().map(late => Message {
    source: late.connection.pair.source.name,
    target: late.connection.pair.target.name,
    since: late.since,
    text: show.warning(late, known.context),
  }))
}

// A large map takes a minute to work out, in which a connection may be rejected or a report
// refreshed. So this looks at the saved state again.
fn still_standing(messages: [Message], state: State) -> List<Message>? {
  if messages.is_empty() { return [] }  // This only saves time.
  latest = try load(state)
  messages.filter(message => {
    target = latest.timelines.first_where(each => each.name == message.target) else return false
    not target.has_changed_since(message.since)
      and not latest.rejected.pairs.has((message.source, message.target))
  })
}

fn load(state: State) -> Knowledge? {
  Knowledge.load(state) catch e {
    // The watcher should go on recording while someone mends this.
    if not tasks.is_canceled() { Log.line("can't look for overdue updates: {e}") }
    return none
  }
}
