// Each way of saving a file is one update, and updates are recorded in order.
import server/scenarios { main_host, run_command, wait, write_file }
import ./machine {
  Tenths, chmod, close, hard_link, link, make_folder, open, pass, remove, rename, start_watcher,
  swap_files, timeline_of, updates, with_folder, write, write_whole,
}

with scenarios

test "each save is one update, however it's made" {
  with_folder(() => {
    _ = start_watcher()
    for date in ["2027-03-01", "2027-03-02"] {
      for _ in 0..3 { write_file("office/enroll_{date}.csv", "x") }
      write_file("office/census.new", "x")
      wait(1s)
      rename("office/census.new", "office/census.pdf")
      write_file("office/.hidden", "x")
      pass(1)
    }

    expect updates() == `census.pdf 2, enroll_{date}.csv 2`
  })
}

test "a report that's swapped into place is an update" {
  with_folder(() => {
    _ = start_watcher()
    write_file("office/new.tmp", "y")
    swap_files("office/new.tmp", "office/old.csv")
    remove("office/new.tmp")
    pass(3)
    expect updates() == "old.csv 1"
  })
}

type Way =
  | in_place
  | renamed
  | swapped
  | linked
  | linked_while_open
  | in_new_folder
  | in_renamed_folder

// Saves office/FOLDER/data, with ./FOLDER as a place to work outside the tree.
fn save(folder: Str, way: Way, spare_name: Str = "spare.tmp") {
  path: Path = "office/{folder}/data"
  spare: Path = "office/{folder}/{spare_name}"
  match way {
    :in_place => write_whole(path)
    :in_new_folder => {
      make_folder("office/{folder}")
      write_whole(path)
    }
    :renamed => {
      write_whole(spare)
      rename(spare, path)
    }
    :swapped => {
      write_whole(spare)
      swap_files(spare, path)
      remove(spare)
    }
    :linked => {
      write_whole("./{folder}")
      remove(path)
      hard_link("./{folder}", path)
    }
    :linked_while_open => {
      file = open("./{folder}")
      write(file)
      remove(path)
      hard_link("./{folder}", path)
      wait(100ms)
      close(file)
    }
    :in_renamed_folder => {
      make_folder("./{folder}")
      write_whole("./{folder}/data")
      rename("./{folder}", "office/{folder}")
    }
  }
}

// Makes the folder that `save` expects, before the watcher starts.
fn prepare(folder: Str, way: Way) {
  if way is not :in_new_folder | :in_renamed_folder { write_file("office/{folder}/data", "x") }
}

test "each way of saving a file is one update, of that file alone" {
  with_folder(() => {
    way = each(Way.all)
    prepare("out", way)
    _ = start_watcher()
    save("out", way, each("spare.tmp", "spare"))
    pass(3)
    expect updates() == "out/data 1"
  })
}

// As `ln -sf` does it, by way of a name that isn't a scratch file's.
fn replace_link(target: Path, at: Path) {
  link(target, "office/CuXa3b9Z")
  rename("office/CuXa3b9Z", at)
}

test "a report that's published by ln -sf updates each time, and stays in view" {
  with_folder(() => {
    _ = start_watcher()
    for _ in 0..4 {
      write_file("office/census.pdf", "x")
      main_host().pause(1s)
      replace_link("census.pdf", "office/latest.pdf")
      pass(3)
    }

    expect updates() == "census.pdf 4, latest.pdf 4"
    expect not run_command("status").stdout.contains("BLIND")
  })
}

// Linux won't say whether a link or a private file is open.
type Made =
  | symbolic_link
  | hard_link
  | empty_hard_link
  | private_hard_link
  | file
  | empty_file
  | private_file

fn make(made: Made, path: Path) {
  if made is :symbolic_link { return link("old.csv", path) }

  is_link = made is :hard_link | :empty_hard_link | :private_hard_link
  first: Path = if is_link { "original" } else { path }
  remove(first)
  if made is :empty_hard_link | :empty_file { close(open(first)) } else { write_whole(first) }
  if made is :private_hard_link | :private_file { chmod(first, 0o200) }
  if is_link { hard_link(first, path) }
}

test "whatever replaces a report is one update, by any names, however late the watcher looks" {
  with_folder(() => {
    _ = start_watcher("--settle 3s --survey-every 10s")
    (made, is_late) = (each(Made.all), each(true, false))
    names = each("report", "spare report", "spare.tmp report", "one two report").words().list()
    for count in 1..=2 {
      if is_late { main_host().pause(1s) }
      remove("office/{names[0]}")
      make(made, "office/{names[0]}")
      for index in 1..names.size {
        wait(100ms)
        rename("office/{names[index - 1]}", "office/{names[index]}")
      }

      wait(5s)
      expect updates() == "report {count}"
      wait(25s)
    }

    expect updates() == "report 2" and not run_command("status").stdout.contains("BLIND")
  })
}

test "an empty file in a new folder is recorded as soon as it has settled" {
  with_folder(() => {
    _ = start_watcher("--settle 3s")
    main_host().pause(1s)
    make_folder("office/out")
    close(open("office/out/done"))
    wait(5s)
    expect updates() == "out/done 1"
  })
}

fn is_recorded_in_order(first: Str, second: Str) -> Bool {
  [earlier] = timeline_of(first).updates else return false
  [later] = timeline_of(second).updates else return false
  earlier < later
}

test "a report in a new folder isn't dated before its extract, when the watcher is busy" {
  with_folder(() => {
    _ = start_watcher()
    main_host().pause(3s)
    write_file("office/out/log", "x")
    write_file("office/extract", "x")
    wait(1s)
    write_file("office/out/report", "x")
    pass(2)
    expect is_recorded_in_order("extract", "out/report")
  })
}

test "an extract that's linked in while it's open isn't dated after its report" {
  with_folder(() => {
    prepare("in", :linked_while_open)
    _ = start_watcher()
    save("in", :linked_while_open)
    wait(10s)
    write_file("office/report", "x")
    pass(3)
    expect is_recorded_in_order("in/data", "report")
  })
}

test "two saves are recorded in the order that they were made, however they were made" {
  with_folder(() => {
    (first, second) = each(("in", "out"), ("out", "in"))
    (first_way, second_way) = (each(Way.all), each(Way.all))
    prepare(first, first_way)
    prepare(second, second_way)
    _ = start_watcher("--settle 3s --survey-every 5s")
    if each(true, false) { main_host().pause(2s) }
    if second_way is :in_new_folder { make_folder("office/{second}") }
    save(first, first_way)
    wait(1s)
    save(second, second_way)
    wait(20s)
    expect is_recorded_in_order("{first}/data", "{second}/data")
  })
}

test "a change to the top folder may be read along with a new folder's files" {
  with_folder(() => {
    watcher = start_watcher()
    main_host().pause(2s)
    save("out", :in_new_folder)
    chmod("office", 0o775)
    pass(2)
    expect watcher.exit_code() is none and updates() == "out/data 1"
  })
}

test "a report counts if it's removed soon after it has settled" {
  with_folder(() => {
    _ = start_watcher("--settle 1s")
    write_file("office/report", "x")
    wait(3s)
    remove("office/report")
    pass(1)
    expect updates() == "report 1"
  })
}

type Settle = Int where 1 <= it <= 30
type Next = rewritten | removed | collected | left

test "a save that's left alone for a second more than --settle is an update, whatever comes next" (
  settle: Settle,
  other_file_after: Tenths,
  next: Next,
) {
  with_folder(() => {
    _ = start_watcher("--settle {settle}s")
    write_file("office/report", "x")
    pause = min(100ms * other_file_after, 1s * settle)
    wait(pause)
    write_file("office/.other", "x")
    wait(1s * (settle + 1) - pause)
    match next {
      :rewritten => write_file("office/report", "y")
      :removed => remove("office/report")
      :collected => rename("office/report", "sent")
      :left => {}
    }

    wait(40s)
    expect updates() == if next is :rewritten { "report 2" } else { "report 1" }
  })
}

test "a known report counts even if it's collected at once" {
  with_folder(() => {
    _ = start_watcher()
    write_file("office/report", "x")
    pass(1)
    write_file("office/report", "y")
    wait(1s)
    rename("office/report", "sent")
    pass(1)
    expect updates() == "report 2"
  })
}

test "a collected report counts even if its folder is then removed" {
  with_folder(() => {
    _ = start_watcher()
    write_file("office/out/report", "x")
    pass(1)
    write_file("office/out/report", "y")
    wait(1s)
    rename("office/out/report", "sent")
    remove("office/out")
    pass(1)
    expect updates() == "out/report 2"
  })
}
