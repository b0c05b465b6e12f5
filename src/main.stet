// upnext: learns what usually updates next in a folder, and says when it doesn't.
import cli
import error
import io
import sockets
import system
import tasks
import ./announcer
import ./confirmations { Confirmation }
import ./delay { Delay }
import ./knowledge { Knowledge }
import ./show
import ./state { State }
import ./tree { Tree }
import ./watcher

// Only these change any file, and the limits in package.stet keep them to the state folder.
claim never uses files except [
  files.read,
  State.make_folder,
  State.lock,
  State.wait_for_turn,
  State.append,
  State.replace_current,
  State.end_current,
  State.reject,
  State.confirm,
  State.unconfirm,
  State.rename,
]

// Learns which files usually update after which, and warns when one doesn't.
data Options {
  state: cli.File?,  // where to keep what's learned (default: .upnext)
  command: Command,
}

type Command =
  | watch(folder: cli.File, WatchOptions)  // record updates and print warnings, until stopped
  | map(MapOptions)  // list the likely flows, with their evidence
  | check  // list what's overdue (exit code 1), or say that the watcher is blind (3)
  | status  // list the series, and the times when the watcher was blind
  | explain(source: Text, target: Text)  // list every case for and against a connection
  | reject(source: Text, target: Text)  // rule a connection out for good
  | confirm(source: Text, target: Text, ConfirmOptions)  // say that a flow is real
  | unconfirm(source: Text, target: Text)  // withdraw a confirmation
  | rename(old: Text, new: Text)  // say for good that two names are one series

data WatchOptions {
  settle: Interval = 30s,       // how long a file has to be left alone to be complete
  survey_every: Interval = 1m,  // how often to make sure that nothing was missed
  ignore: List<Below>,          // a file or folder to leave out
}

WatchOptions is cli.Cli { ignore as "--ignore PATH" }

type Interval = Duration where it > 0s
type Below = Text where is_below(it), "must be relative to the watched folder, as in a/b"

fn is_below(path: Str) -> Bool {
  path.trim_suffix("/").split('/').all(name => name is not "" | "." | "..")
}

data MapOptions {
  all: Bool,  // list the discounted pairs too
  dot: Bool,  // print it for Graphviz to draw
}

data ConfirmOptions {
  within: Interval?,  // how long the target may take, if that's more than the learned delay
}

ConfirmOptions is cli.Cli { within as "--within TIME" }

Options is cli.Cli { state as "--state DIR", command as "COMMAND" }

fn run(state: State, command: Command) -> u8 {
  match command {
    :watch(folder, options) => watch(state, folder.path(), options)
    :map(options) => {
      known = Knowledge.load(state)
      print(if options.dot { show.dot(known, options.all) } else { show.map(known, options.all) })
    }
    :check => return check(Knowledge.load(state))
    :status => print(show.status(Knowledge.load(state)))
    :explain(source, target) => print(show.explanation(source, target, Knowledge.load(state)))
    :reject(source, target) => {
      names = Knowledge.load(state).names(source, target)
      state.reject(names)
      print("Rejected: {show.arrow(names)}\n")
    }
    :confirm(source, target, options) => confirm(state, source, target, options)
    :unconfirm(source, target) => unconfirm(state, source, target)
    :rename(from, to) => rename(state, from, to)
  }

  0
}

fn watch(state: State, folder: Path, options: WatchOptions) {
  timing = watcher.Timing { settle: options.settle, survey_every: options.survey_every }
  tree = Tree.new(folder, options.ignore, state)
  _ = sockets.until_signal([:int, :term, :hup], 10s, () => {
    tasks.all(
      () => watcher.run(state, tree, timing),
      () => announcer.run(state, timing.survey_every),
    )
  })
}

fn check(known: Knowledge) -> u8 {
  warnings = known.warnings()
  for warning in warnings { print(show.warning(warning, known.context)) }
  if warnings.is_empty() { print("Nothing is known to be overdue.\n") }
  print(show.watcher_state(known) + show.blinding_paths(known))
  if not warnings.is_empty() { 1 } else if known.is_current() { 0 } else { 3 }
}

fn confirm(state: State, source: Str, target: Str, options: ConfirmOptions) {
  _turn = state.wait_for_turn()
  known = Knowledge.load(state)
  pair = known.pair(source, target)
  title = show.arrow(pair.names())
  action = "confirm {title}"
  if known.rejected.pairs.has(pair.names()) { refuse(action, "it has been rejected") }
  if pair.source.name == pair.target.name { refuse(action, "both ends are the same series") }
  if Delay.learn(pair, known.context.margin) is none {
    refuse(action, "the target has never been seen to follow that source")
  }

  state.confirm(pair.names(), Confirmation { within: options.within }, known.history)
  print("Confirmed: {title}\n")
}

fn refuse(action: Str, reason: Str) {
  fail error.other("can't {system.unquoted_line(action)}: {system.unquoted_line(reason)}")
}

// This doesn't load the Knowledge, since it has to work even if the whole journal has gone.
fn unconfirm(state: State, source: Str, target: Str) {
  past = state.load_renamed_history()
  (_, confirmed) = state.load_rulings(past)
  names = confirmed.find(source, target, past.renames)
    else fail error.other("{system.unquoted_line(show.arrow((source, target)))} isn't confirmed")
  state.unconfirm(names, past)
  print("Unconfirmed: {show.arrow(names)}\n")
}

fn rename(state: State, from: Str, to: Str) {
  _turn = state.wait_for_turn()
  known = Knowledge.load(state)
  (earlier, later) = (known.name_of_updated(from), known.name_of_updated(to))
  action = "rename {show.name(from)} to {show.name(to)}"
  if earlier == later {
    refuse(action, "they're already the same series, {show.name(later)}")
  }

  // A series can't feed itself, and only staff may take a confirmed flow off the map.
  for pair in [(earlier, later), (later, earlier)] {
    if known.confirmed.pairs.has(pair) {
      refuse(action, "{show.arrow(pair)} is a confirmed flow, so unconfirm it first")
    }
  }

  state.rename(earlier, later, known.history)
  print("Renamed: {show.name(earlier)} is now {show.name(later)}\n")
}

fn print(text: Str) { io.with_stdout(add => add(text)) }

fn main() -> u8 {
  options = cli.read<Options>("upnext") catch e { return cli.report(e) }
  run(State { folder: options.state?.path() else ".upnext" }, options.command) catch e {
    io.report(2, "upnext: {system.unquoted_line("{e}")}")
  }
}
