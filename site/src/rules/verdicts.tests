import ./advice { Choice }
import ./fixtures {
  cancellation, choices_from, failed, month, more_seats, ok, renewal, signup, upgrade,
}
import ./subscription { Field }

fn verdicts_with(incident: Incident, pairs: [(Text, Choice)]) -> List<Verdict> {
  outcomes(incident, repair_list(incident, choices_from(pairs))).map(outcome => outcome.verdict)
}

test "an account is repaired only if every value matches" {
  incident = Incident([ok("a", 1, signup), failed("b", 2, renewal(2)), ok("c", 3, cancellation)])
  expect verdicts_with(incident, []) == [:differs]
  expect verdicts_with(incident, [("b", :drop)]) == [:differs]
  expect verdicts_with(incident, [("b", :replay)]) == [:differs]
  expect verdicts_with(incident, [("b", :correct(Patch { paid_through: month(3) }))]) == [:differs]
  expect verdicts_with(incident, [("b", :correct(Patch { paid_through: month(2) }))]) == [:repaired]
}

test "a replay can spoil an account that was right" {
  incident = Incident([failed("a", 1, upgrade("Pro")), ok("b", 2, upgrade("Max"))])
  expect verdicts_with(incident, []) == [:already_right]
  expect verdicts_with(incident, [("a", :replay)]) == [:differs]
}

fn closing_ids(incident: Incident) -> List<Text> {
  closings: Closings = Map.of(incident.histories.keys(), account => (account, Field.all.list()))
  closing_list(outcomes(incident, [], closings)).map(closing => closing.id)
}

test "closing corrections are in order of name, and only for accounts that differ" {
  log = ["zed", "acme", "Bolt"].map(account => failed("{account}1", 1, signup, account))
  expect closing_ids(Incident(log + [ok("a", 2, signup, account: "fine")]))
    == ["close1_Bolt", "close1_acme", "close1_zed"]
}

test "a closing correction takes the first id that no line has, whoever's and however it went" {
  log = [
    failed("close1_acme", 1, signup, account: "zed"),
    ok("close2_acme", 2, signup),
    failed("close5_acme", 3, more_seats(1)),
    ok("close1_zed2", 4, more_seats(1)),
  ]
  expect closing_ids(Incident(log, left_out_ids: ["close3_acme"])) == ["close4_acme", "close1_zed"]
}
