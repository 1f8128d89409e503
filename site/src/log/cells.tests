test "a time may be written in several ways" {
  for text in [
    "2027-01-04T09:30:00Z",
    "2027-01-04T10:30:00+01:00",
    "2027-01-04 09:30",
    "2027-01-04 09:30:00 UTC",
    "1799055000",
    "1799055000000",
  ] {
    expect moment(text) == Moment.from_ms(1_799_055_000_000)
  }
}

test "a time that could be misread is refused" {
  for text in ["", "04/01/2027", "20270104", "20270104093000", "2027-02-30", "noon"] {
    expect moment(text) is none
  }
}

test "twelve digits aren't taken for milliseconds in the 1970s" {
  // One is 9999-12-31 in Unix seconds, as a plan with no end has. The other is 2027-01-04 09:30.
  expect date("253402300799") is none and moment("202701040930") is none
}

test "a Unix time is read as itself or refused, and is never refused for a year like ours" {
  for year in 2002..=9999 {
    at = time.parse("{year}-01-01T00:00:00Z") else panic("it's a time")
    for number in [at.ms() / 1000, at.ms()] {
      found = moment("{number}")
      expect found == at or found is none and year > 2286
    }
  }
}

test is_date_only {
  "2027-01-05"           => true
  "2027-01-05 UTC"       => true
  "2027-01-05T00:00:00Z" => false
  "2027-01-05 00:00"     => false
  "1799107200"           => false
}

expect date("2027-02-01") == time.Date.of(2027, 2, 1)

test "a sign tells a change of seats from a total" {
  expect (seats("5"), seats("+5"), seats("-5")) == (Seats.total(5), Seats.shift(5), Seats.shift(-5))
  expect seats("5.5") is none and seats("9223372036854775807") is none
}

test "a result that might mean either is refused" {
  expect has_succeeded("OK") == true and has_succeeded("Failed") == false
  expect has_succeeded("pending") is none
}

test "only a subscription's own events are recognized" {
  expect kind("customer.subscription.deleted") == Kind.canceled
  expect kind("Subscription Cancelled") == Kind.canceled
  expect kind("invoice.paid") == Kind.renewed
  expect kind("invoice.created") is none and kind("customer.deleted") is none
}
