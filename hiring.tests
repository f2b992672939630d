// single.tests and seated.tests use this too.
fn place(applicant: Applicant, opening: Opening) -> Placement { Placement { applicant, opening } }

test "a refusal can be shown" {
  expect "{Refusal.never_stable(place(1, 2))}" == "no stable plan has applicant 1 in opening 2"
  expect "{Refusal.conflict(place(1, 2), place(3, 4))}"
    == "no stable plan has both applicant 1 in opening 2 and applicant 3 in opening 4"
}
