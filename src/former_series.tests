// These are the first release's own answers.
test "former names stay as they were" {
  (file, name) = each(
    ("enroll_2027-01-08T02:15.csv", `enroll_{date}.csv`),
    ("aid_2025-26.csv", `aid_{date}-26.csv`),
    ("enroll_03-02-26.csv", "enroll_03-02-26.csv"),
    ("enroll_270108_0215.csv", `enroll_{date}_0215.csv`),
    ("census January 8, 2027.pdf", `census January 8, {date}.pdf`),
    ("Fall_2026-01-08.csv", `{date}-01-08.csv`),
    ("2027/08.01.2027.csv", `{date}/{date}.01.2027.csv`),
    ("CensusFall2026-27.pdf", `CensusFall{date}-27.pdf`),
    ("2026SpringFees.pdf", `{date}SpringFees.pdf`),
    ("27/01/08.csv", "27/01/08.csv"),
  )
  expect name_in(first_release, file) == name
}

// And these are the second's.
test "the second release's names stay as they were" {
  (file, name) = each(
    ("aid_2025-26.csv", `aid_{date}.csv`),
    ("27/01/08.csv", `{date}/{date}/{date}.csv`),
    ("EnrollJan08_2027.csv", `EnrollJan08_{date}.csv`),
    ("CensusFall2026-27.pdf", `CensusFall{date}.pdf`),
    ("2026JunEnroll.pdf", `{date}JunEnroll.pdf`),
    ("2027/01/08_enroll.csv", `{date}/{date}/08_enroll.csv`),
    ("aid_2027/01/08.csv", `aid_{date}/01/08.csv`),
  )
  expect name_in(second_release, file) == name
}
