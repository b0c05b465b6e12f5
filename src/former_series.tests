// These are the first release's own answers.
test "former names stay as they were" {
  (file, name) = each(
    ("enroll_2027-01-08T02:15.csv", `enroll_{date}.csv`),
    ("aid_2025-26.csv", `aid_{date}-26.csv`),
    ("enroll_03-02-26.csv", "enroll_03-02-26.csv"),
    ("enroll_270108_0215.csv", `enroll_{date}_0215.csv`),
    ("census January 8, 2027.pdf", `census January 8, {date}.pdf`),
    ("Fall_2026-01-08.csv", `{date}-01-08.csv`),
    ("2027/08.01.2027.csv", `{date}/{date}.01.2027.csv`),
    ("27/01/08.csv", "27/01/08.csv"),
  )
  expect name_of(file) == name
}
