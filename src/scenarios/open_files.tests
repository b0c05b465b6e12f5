// A file isn't an update while a program still has it open for writing.
import io
import server/scenarios { main_host, run_command, wait, write_file }
import ./machine {
  chmod, close, hard_link, make_folder, now, open, pass, rename, start_watcher, timeline_of,
  updates, with_folder, write, write_history,
}

with scenarios

// What can make a file look finished while its writer still has it open.
type FalseEnd = renamed_from_scratch | renamed | closed_by_another | written_by_another

// Starts to write office/report, and leaves it open.
fn begin_save(false_end: FalseEnd) -> io.File {
  first_name: Path = match false_end {
    :renamed_from_scratch => "office/report.tmp"
    :renamed => "office/report.new"
    else => "office/report"
  }

  file = open(first_name)
  write(file)
  match false_end {
    :renamed_from_scratch | :renamed => rename(first_name, "office/report")
    :closed_by_another => close(open(first_name))
    :written_by_another => write_file("office/report", "y")
  }

  file
}

test "a file isn't an update while its writer pauses, whatever else happens to it" {
  with_folder(() => {
    _ = start_watcher("--settle 1s --survey-every {each("2s", "1m")}")
    file = begin_save(each(FalseEnd.all))
    wait(10s)
    expect updates() == ""

    if each(true, false) { write(file) }
    close(file)
    wait(6s)
    expect updates() == "report 1"
  })
}

test "stopping the watcher doesn't complete a file that's open" {
  with_folder(() => {
    watcher = start_watcher()
    file = begin_save(each(FalseEnd.all))
    wait(1s)
    watcher.signal(:term)
    expect watcher.wait_for_exit(1s) == 0 and updates() == ""
    close(file)
  })
}

test "an open file that's renamed isn't complete, even if Linux won't say that it's open" {
  with_folder(() => {
    _ = start_watcher("--settle 1s --survey-every 2s")
    first_name: Path = "office/{each("report.tmp", ".report.Xa3b", "report.new")}"
    file = open(first_name)
    chmod(first_name, 0o200)
    expect main_host().run_function(() => io.is_open_for_writing(first_name) catch _ { true })
      is none

    write(file)
    rename(first_name, "office/report")
    wait(10s)
    expect updates() == ""

    if each(true, false) { write(file) }
    close(file)
    wait(6s)
    expect updates() == "report 1"
  })
}

test "a link to an open file is one update, though its close is never reported" {
  with_folder(() => {
    _ = start_watcher()
    file = open("elsewhere")
    write(file)
    hard_link("elsewhere", "office/report")
    pass(3)
    expect updates() == ""
    close(file)
    pass(2)
    expect updates() == "report 1"
  })
}

test "a file that's open when it appears dates from its close, or else from its last change" {
  with_folder(() => {
    _ = start_watcher()
    is_linked = each(true, false)
    make_folder("new")
    if is_linked { make_folder("office/out") }
    wait(1s)
    file = open("new/report")
    write(file)
    if is_linked {
      hard_link("new/report", "office/out/report")
    } else {
      rename("new", "office/out")
    }

    wait(each(10s, 50s))
    if is_linked { write(file) }
    finished = now()
    close(file)
    pass(3)
    [at] = timeline_of("out/report").updates else panic("it should have one update")
    expect (at - finished).abs() < 1s
  })
}

type Writer = Int where 0 <= it <= 2
type Step = write(Writer) | open_or_close(Writer) | close_all | touch | move_and_return | pause
type Steps = List<Step> where it.size <= 16

test "programs that share a file make one update each time that they've all left it alone" (
  steps: Steps,
) {
  with_folder(() => {
    _ = start_watcher("--settle 1s --survey-every 2s")
    var files: [io.File?; 3] = [none, none, none], is_saving = false, saves = 0
    for step in steps + [:close_all, :pause] {
      match step {
        :write(writer) => {
          file = files[writer].take() else open("office/old.csv")
          write(file)
          files[writer] = file
          is_saving = true
        }
        :open_or_close(writer) => match files[writer].take() {
          some(file) => close(file)
          none => files[writer] = open("office/old.csv")
        }
        :close_all => for edit slot in files {
          if slot.take() is some(file) { close(file) }
        }
        :touch => close(open("office/old.csv"))
        :move_and_return => {
          rename("office/old.csv", "office/old.tmp")
          rename("office/old.tmp", "office/old.csv")
          is_saving = true
        }
        :pause => {
          wait(4s)
          if is_saving and files.all(file => file is none) {
            (is_saving, saves) = (false, saves + 1)
          }

          expect updates() == if saves == 0 { "" } else { "old.csv {saves}" }
        }
      }
    }
  })
}

test "a report that's been written but not yet closed at its deadline is late" {
  with_folder(() => {
    write_history()
    watcher = start_watcher()
    write_file("office/extract", "x")
    pass(4)
    report = open("office/report")
    write(report)
    pass(6)
    expect watcher.stdout().count("OVERDUE") == 1
    close(report)
    pass(1)
    expect run_command("check").exit_code == 0
  })
}
