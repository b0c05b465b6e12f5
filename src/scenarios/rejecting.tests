// `reject`. The tests of `confirm`, `rename` and upgrading show that it outlasts those.
import server/scenarios { check_all_or_nothing, check_concurrent, write_file }
import ./offices { current_office, output, refusal, with_office }

with scenarios

test "a connection can be rejected by the name of any file in its series" {
  with_office(current_office(), () => {
    source = each("enroll_2020-01-31.csv", `enroll_{date}.csv`)
    expect output("reject {source} census.pdf") == `Rejected: enroll_{date}.csv -> census.pdf`
    expect output("map").starts_with("No likely flows yet.")
    expect not output("map --all --dot").contains(`.csv" -> "census.pdf"`)
    expect output("explain {source} census.pdf").ends_with("rejected by staff")
    expect output("check").starts_with("Nothing is known to be overdue.")
  })
}

test "a rejection survives a crash, and another made at the same time" {
  with_office(current_office(), () => {
    reject = "reject enroll_2027.csv census.pdf"
    if each(true, false) {
      check_all_or_nothing(reject, reads: ["map"])
    } else {
      check_concurrent(reject, "reject backup.tar usage.log", reads: ["map --all"])
    }
  })
}

test "a list of rejections that's cut short is an error" {
  with_office(current_office(), () => {
    write_file(".upnext/rejected.json", `{"pairs":[["enroll_{date}.csv","cen`)
    expect refusal("map").starts_with("rejected.json is damaged")
  })
}
