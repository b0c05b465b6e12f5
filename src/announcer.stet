// Prints each warning once, while the watcher runs. It works from the saved state, as `check` does,
// so it sees rejections as soon as staff make them.
import cores
import io
import tasks
import ./knowledge { Knowledge }
import ./show
import ./state { State }

// An overdue target, and the time of the update that it should have followed.
type Miss = (Text, Moment)

// Runs until the task is canceled, or the output can't be written.
pub fn run(state: State, interval: Duration) {
  var announced = Set<Miss>(), pause = interval
  while tasks.sleep(pause) is :woke {
    began = Clock.monotonic()
    known = Knowledge.load(state) catch e {
      // The watcher should go on recording while someone mends this.
      if not tasks.is_canceled() { Log.line("can't look for overdue updates: {e}") }
      continue
    }

    // On another thread, so that events are still dated promptly meanwhile.
    messages = cores.compute(() => messages_of(known)) else return
    for miss, message in messages {
      if not announced.has(miss) { io.write_stdout(message) }
    }

    announced = Set.of(messages.keys())

    // However long the history grows, this uses about a tenth of a processor at most.
    pause = max(interval, (Clock.monotonic() - began) * 9)
  }
}

fn messages_of(known: Knowledge) -> Map<Miss, Text> {
  Map.of(
    known.warnings(),
    late => (
      (copy late.connection.pair.target.name, late.since),
      show.warning(late, known.context),
    ),
  )
}
