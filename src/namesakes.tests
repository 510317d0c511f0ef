import ./helpers { clinic, directory_of, site }

test "one entry may list a stop twice, but two entries may not" {
  school = Site { ..site(10, []), stop: "School" }
  expect directory_of([clinic("Van", [school, school])]) succeeds
  expect directory_of([clinic("Van", [school]), clinic("VAN", [school])]) fails Mistake {
    subject: "VAN",
    problem: :namesake("VAN at School", "river", "Van"),
  }
}
