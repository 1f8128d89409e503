import ./fixtures { cancellation, failed, month, more_seats, ok, renewal, signup, upgrade }
import ./subscription { Field, Patch }

fn choices_from(pairs: [(Text, Choice)]) -> Choices { Map.of(pairs, pair => pair) }

fn verdicts(incident: Incident, pairs: [(Text, Choice)]) -> List<Verdict> {
  outcomes(incident, repair_list(incident, choices_from(pairs))).map(outcome => outcome.verdict)
}

test "the list is in the order of the events, whatever order they were decided in" {
  incident = Incident([
    failed("c", 3, more_seats(1)),
    failed("a", 1, upgrade("Pro")),
    failed("d", 4, cancellation),
    failed("e", 5, renewal(3)),
    failed("b", 2, renewal(2), account: "zed"),
  ])
  choices = choices_from([
    ("c", :replay),
    ("d", :drop),
    ("b", :correct(Patch { plan: "Pro" })),
    ("a", :replay),
  ])
  expect repair_list(incident, choices).map(repair => repair.id) == ["a", "fix1_b", "c"]
}

test "a decision to replay an event that has succeeded sends nothing" {
  incident = Incident([failed("a", 1, more_seats(2)), ok("a", 2, more_seats(2))])
  expect repair_list(incident, choices_from([("a", :replay)])).is_empty()
}

test "a correction doesn't take the id of an earlier one" {
  incident = Incident([failed("a", 1, renewal(2)), ok("fix1_a", 2, upgrade("Pro"))])
  choices = choices_from([("a", :correct(Patch { paid_through: month(2) }))])
  expect repair_list(incident, choices).map(repair => repair.id) == ["fix2_a"]
}

test "an account is repaired only if every value matches" {
  incident = Incident([ok("a", 1, signup), failed("b", 2, renewal(2)), ok("c", 3, cancellation)])
  expect verdicts(incident, []) == [:differs]
  expect verdicts(incident, [("b", :drop)]) == [:differs]
  expect verdicts(incident, [("b", :replay)]) == [:differs]
  expect verdicts(incident, [("b", :correct(Patch { paid_through: month(3) }))]) == [:differs]
  expect verdicts(incident, [("b", :correct(Patch { paid_through: month(2) }))]) == [:repaired]
}

test "a replay can spoil an account that was right" {
  incident = Incident([failed("a", 1, upgrade("Pro")), ok("b", 2, upgrade("Max"))])
  expect verdicts(incident, []) == [:already_right]
  expect verdicts(incident, [("a", :replay)]) == [:differs]
}

test "a preview includes the account's other repairs, and no other account's" {
  incident = Incident([
    ok("a", 1, signup),
    failed("b", 2, more_seats(1)),
    failed("c", 3, more_seats(10)),
    failed("d", 4, more_seats(100), account: "zed"),
  ])
  choices = choices_from([("b", :drop), ("c", :replay), ("d", :replay)])
  outcome = foresee(incident, Decided { choices }, incident.failures[0].event, :replay)
  expect outcome.final.seats == :total(16) and outcome.verdict == :repaired
}

fn closing_ids(incident: Incident) -> List<Text> {
  closings: Closings = Map.of(incident.histories.keys(), account => (account, Field.all.list()))
  closing_list(outcomes(incident, [], closings)).map(closing => closing.id)
}

test "closing corrections are in order of name, and only for accounts that differ" {
  log = ["zed", "acme", "Bolt"].map(account => failed("{account}1", 1, signup, account))
  expect closing_ids(Incident(log + [ok("a", 2, signup, account: "fine")]))
    == ["close1_Bolt", "close1_acme", "close1_zed"]
}

test "a closing correction takes the first id that no line has, whoever's and however it went" {
  log = [
    failed("close1_acme", 1, signup, account: "zed"),
    ok("close2_acme", 2, signup),
    failed("close5_acme", 3, more_seats(1)),
    ok("close1_zed2", 4, more_seats(1)),
  ]
  expect closing_ids(Incident(log, left_out_ids: ["close3_acme"])) == ["close4_acme", "close1_zed"]
}

test "only the choice that stands keeps its account's closing correction" {
  incident = Incident([failed("a", 1, upgrade("Pro")), failed("z", 2, signup, account: "zed")])
  event = incident.failures[0].event
  closings: Closings = Map.of(["acme", "zed"], account => (account, Field.all.list()))
  options: List<Choice> = [
    :replay,
    :drop,
    :correct(Patch { plan: "Max" }),
    :correct(Patch { plan: "Team" }),
  ]
  chosen = options[each(0..options.size)]
  before = Decided { choices: choices_from([("a", chosen)]), closings }
  expect with_choice(before, event, chosen) == before
  expect with_choice(before, event, none).closings.keys() == ["zed"]
  expect foresee(incident, before, event, chosen).verdict is :repaired
  for other in options.filter(it => it != chosen) {
    expect with_choice(before, event, other).closings.keys() == ["zed"]
    expect foresee(incident, before, event, other).closing is none
  }
}
