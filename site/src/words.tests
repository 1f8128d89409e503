import ./rules/fixtures { month, signup }

test "an event is described by all that it writes" {
  expect change(signup) == "Signup: Basic, 5 seats, paid to 1 Jan 2027"
  expect change(Change { kind: :canceled }) == "Cancellation"
  expect patch_parts(Patch { status: :past_due, seats: :shift(-1) }) == ["past due", "-1 seat"]
}

test "what the log hasn't said is shown as unknown" {
  state = Subscription { seats: :shift(2), paid_through: month(12) }
  expect Field.all.map(field => value(state, field))
    == ["Unknown", "Unknown", "Unknown +2", "1 Dec 2027"]
}

expect listed([]) == "" and listed(["a"]) == "a" and listed(["a", "b", "c"]) == "a, b and c"
