// The folder where everything is saved.
//
//   journal.jsonl   what the watcher has observed, which only grows
//   current.jsonl   the periods that haven't ended yet, which each survey replaces
//   rejected.json   the connections that staff have rejected
//   confirmed.json  the flows that staff have confirmed, which a rejection overrides
//   renamed.json    the series that staff have renamed
//   lock            held by the running watcher
import error
import io
import json
import ./confirmations { Confirmation, Confirmations }
import ./history { History, Record }
import ./rejections { Rejections }
import ./renames { Renames }

pub data State { folder: Path }

fn State.journal(self) -> Path { "{@folder}/journal.jsonl" }
fn State.current(self) -> Path { "{@folder}/current.jsonl" }
fn State.rejected(self) -> Path { "{@folder}/rejected.json" }
fn State.confirmed(self) -> Path { "{@folder}/confirmed.json" }
fn State.renamed(self) -> Path { "{@folder}/renamed.json" }

pub fn State.load_history(self, renames: Renames) -> History {
  claim if succeeds { result.renames == renames }

  // This is read first, so that the journal has every update in the time that it vouches for.
  current = read_if_present(@current()) else []
  var loaded = History.new(renames), previous: List<u8>? = none
  if io.exists(@journal()) {
    io.reader(@journal()).each_line(line => add_unless_copy(edit loaded, line, edit previous))
  }

  for line in current.split('\n') {
    if not line.is_empty() { add_unless_copy(edit loaded, line, edit previous) }
  }

  loaded
}

// The history under the saved renames. Those that an earlier release saved depend on the files in
// the journal, so it's read again if they turn out to have new names.
pub fn State.load_renamed_history(self) -> History {
  claim if succeeds {
    last State.load_history returned history
      and result.records == history.records
      and result.last_start == history.last_start
  }

  claim if succeeds {
    last State.load_renames returned saved
      and result.renames.carries_over(saved, result.series_by_file)
  }

  saved = @load_renames()
  var renames = copy saved
  loop {
    loaded = @load_history(renames)
    renames = saved.carried_over(loaded.series_by_file)
    if renames.current_names == loaded.renames.current_names { return loaded }
  }
}

// The rejections, and the confirmations that they leave in force, under the names that this history
// gives their series.
pub fn State.load_rulings(self, past: History) -> (Rejections, Confirmations) {
  (files, renames) = (past.series_by_file, past.renames)
  rejected = @load_rejections().carried_over(files).renamed(renames)
  confirmed = @load_confirmations().carried_over(files).renamed(renames)
  (rejected, confirmed.without(rejected))
}

// A record's spare copies would change nothing, but would take time and memory.
fn add_unless_copy(edit loaded: History, line: [u8], edit previous: List<u8>?) {
  if previous is some(last) and last == line { return }
  loaded.add_line(line)
  previous = copy line
}

pub fn State.make_folder(self) { io.make_folders(@folder) }

// Only the holder of this lock may write records.
pub fn State.lock(self) -> io.Lock {
  @make_folder()
  io.lock("{@folder}/lock", 0s) catch io.Error { reason: :busy, .. } {
    fail error.other("another watcher is using {@folder.display()}")
  }
}

// `confirm` and `rename` each check what the other has saved, so they hold this until they've saved
// too. It's none if there's no folder yet.
pub fn State.wait_for_turn(self) -> io.Lock? {
  io.lock("{@folder}/") catch io.Error { reason: :missing, .. } { return none }
}

pub fn State.append(self, records: [Record]) {
  if not records.is_empty() { io.append_lines(@journal(), history.lines_of(records)) }
}

pub fn State.replace_current(self, records: [Record]) {
  io.save(@current(), history.lines_of(records))
}

// Moves the current periods into the journal. A crash may leave them in both, which does no harm.
pub fn State.end_current(self) {
  io.append_lines(@journal(), read_if_present(@current()) else return)
  io.remove(@current())
}

pub fn State.load_rejections(self) -> Rejections {
  // There are no rejections only if the file says so, or is missing.
  claim if succeeds {
    last read_if_present(path) returned saved
      and path == @rejected()
      and result == decode_rejections(saved)
  }

  decode_rejections(read_if_present(@rejected()))
}

pub fn State.reject(self, pair: (Text, Text)) {
  io.update(@rejected(), saved => with_rejection(saved, pair))
}

fn with_rejection(saved: [u8]?, pair: (Text, Text)) -> List<u8> {
  // What's saved is a line of JSON that has just the earlier rejections and this one.
  claim if succeeds {
    any kept: Rejections {
      result == json.encode(kept).bytes + ['\n'] and every each: (Text, Text) {
        kept.pairs.has(each) == (each == pair or decode_rejections(saved).pairs.has(each))
      }
    }
  }

  var rejected = decode_rejections(saved)
  rejected.add(pair)
  concat([json.encode(rejected), "\n"])
}

// Going on without a damaged list would bring its connections back.
fn decode_rejections(saved: [u8]?) -> Rejections {
  claim if succeeds {
    if saved is some(bytes) {
      result == json.decode_saved<Rejections>(bytes)
    } else {
      result.pairs.is_empty()
    }
  }

  json.decode_saved<Rejections>(saved else return Rejections.new()) catch e {
    fail error.other("rejected.json is damaged: {e}")
  }
}

pub fn State.load_confirmations(self) -> Confirmations {
  // There are no confirmations only if the file says so, or is missing.
  claim if succeeds {
    last read_if_present(path) returned saved
      and path == @confirmed()
      and result == decode_confirmations(saved)
  }

  decode_confirmations(read_if_present(@confirmed()))
}

pub fn State.confirm(self, pair: (Text, Text), confirmation: Confirmation, past: History) {
  io.update(@confirmed(), saved => with_confirmation(saved, pair, confirmation, past))
}

pub fn State.unconfirm(self, pair: (Text, Text), past: History) {
  io.update(@confirmed(), saved => with_confirmation(saved, pair, none, past))
}

// With none, it withdraws the pair's confirmation.
fn with_confirmation(
  saved: [u8]?,
  pair: (Text, Text),
  wanted: Confirmation?,
  past: History,
) -> List<u8> {
  // What's saved is a line of JSON in which only this pair has changed, and its earlier names have
  // gone.
  claim if succeeds {
    before = decode_confirmations(saved).carried_over(past.series_by_file)
    any kept: Confirmations {
      result == json.encode(kept).bytes + ['\n']
        and kept.naming == before.naming
        and every each: (Text, Text) {
          kept.pairs.get(each)
            == if each == pair {
              wanted
            } else if past.renames.current_pair(each) == pair {
              none
            } else {
              before.pairs.get(each)
            }
        }
    }
  }

  var confirmed = decode_confirmations(saved).carried_over(past.series_by_file)
  count = confirmed.pairs.size
  confirmed.pairs.retain((each, _) => each == pair or past.renames.current_pair(each) != pair)
  if wanted is some(confirmation) {
    confirmed.pairs[pair] = confirmation
  } else {
    _ = confirmed.pairs.swap_remove(pair)
    if confirmed.pairs.size == count { fail error.other("that pair isn't confirmed any more") }
  }

  concat([json.encode(confirmed), "\n"])
}

// Going on without a damaged list would silence its flows' warnings.
fn decode_confirmations(saved: [u8]?) -> Confirmations {
  claim if succeeds {
    if saved is some(bytes) {
      result == json.decode_saved<Confirmations>(bytes)
    } else {
      result.pairs.is_empty()
    }
  }

  json.decode_saved<Confirmations>(saved else return Confirmations.new()) catch e {
    fail error.other("confirmed.json is damaged: {e}")
  }
}

pub fn State.load_renames(self) -> Renames {
  // There are no renames only if the file says so, or is missing.
  claim if succeeds {
    last read_if_present(path) returned saved
      and path == @renamed()
      and result == decode_renames(saved)
  }

  decode_renames(read_if_present(@renamed()))
}

pub fn State.rename(self, from: Str, to: Str, past: History) {
  io.update(@renamed(), saved => with_rename(saved, from, to, past))
}

fn with_rename(saved: [u8]?, from: Str, to: Str, past: History) -> List<u8> {
  // What's saved is a line of JSON in which only the first series' names have changed.
  claim if succeeds {
    before = decode_renames(saved).carried_over(past.series_by_file)
    any kept: Renames {
      result == json.encode(kept).bytes + ['\n']
        and kept.naming == before.naming
        and every name: Text {
          was = before.current(name)
          kept.current(name) == if was == before.current(from) { before.current(to) } else { was }
        }
    }
  }

  var renames = decode_renames(saved).carried_over(past.series_by_file)
  renames.add(from, to)
  concat([json.encode(renames), "\n"])
}

// Going on without a damaged list would split its series, and bring back rejected connections.
fn decode_renames(saved: [u8]?) -> Renames {
  claim if succeeds {
    if saved is some(bytes) {
      result == json.decode_saved<Renames>(bytes)
    } else {
      result.current_names.is_empty()
    }
  }

  json.decode_saved<Renames>(saved else return Renames.new()) catch e {
    fail error.other("renamed.json is damaged: {e}")
  }
}

fn read_if_present(path: Path) -> List<u8>? {
  claim if succeeds {
    match result {
      some(bytes) => last io.read(from, _) returned contents and from == path and contents == bytes
      none => io.read failed io.Error { reason: :missing, .. }
    }
  }

  io.read(path) catch io.Error { reason: :missing, .. } { return none }
}
