import ./fixtures { choices_from, failed, signup, upgrade }
import ./incident { Incident }
import ./previews { foresee }
import ./subscription { Patch }

test "only the choice that stands keeps its account's closing correction" {
  incident = Incident([failed("a", 1, upgrade("Pro")), failed("z", 2, signup, account: "zed")])
  event = incident.failures[0].event
  closings: Closings = Map.of(["acme", "zed"], account => (account, Field.all.list()))
  options: List<Choice> = [
    :replay,
    :drop,
    :correct(Patch { plan: "Max" }),
    :correct(Patch { plan: "Team" }),
  ]
  chosen = options[each(0..options.size)]
  before = Decided { choices: choices_from([("a", chosen)]), closings }
  expect with_choice(before, event, chosen) == before
  expect with_choice(before, event, none).closings.keys() == ["zed"]
  expect foresee(incident, before, event, chosen).verdict is :repaired
  for other in options.filter(it => it != chosen) {
    expect with_choice(before, event, other).closings.keys() == ["zed"]
    expect foresee(incident, before, event, other).closing is none
  }
}
