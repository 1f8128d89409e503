import ./events { Delivery }
import ./fixtures { cancellation, failed, month, more_seats, ok, renewal, signup }
import ./outages { Deed, change_of }
import ./repairs { repair_list }
import ./subscription { Patch }
import ./verdicts { outcomes }

test "an earlier decision changes the advice for a later failure" {
  incident = Incident([
    ok("a", 1, signup),
    failed("b", 2, cancellation),
    failed("c", 3, renewal(2)),
    failed("d", 4, cancellation),
  ])
  expect entries(incident, Map.of(["b"], id => (id, Choice.drop)))[1].advice.choice == :replay
  after_canceling = entries(incident, Map.of(["b"], id => (id, Choice.replay)))[1]
  expect after_canceling.advice.choice == :correct(Patch { paid_through: month(2) })
  expect after_canceling.revives(:replay)
}

test "taking the advice keeps what was already decided" {
  incident =
    Incident([ok("a", 1, signup), failed("b", 2, more_seats(1)), failed("c", 3, more_seats(2))])
  choices = with_advice(incident, Map.of(["b"], id => (id, Choice.drop)), :every_account)
  expect choices.values() == [:drop, :replay]
}

type Fate = goes_through | is_lost | is_retried
data Happening { deed: Deed, fate: Fate, is_acme: Bool, replays_anyway: Bool }

fn log_of(happenings: [Happening]) -> List<Delivery> {
  var log = List<Delivery>()
  for at, happening in happenings {
    account = if happening.is_acme { "acme" } else { "zed" }
    change = change_of(happening.deed)
    if happening.fate != :goes_through { log.push(failed("e{at}", at, change, account)) }
    if happening.fate != :is_lost { log.push(ok("e{at}", at, change, account)) }
  }

  log
}

fn expect_advice_to_repair(happenings: [Happening]) {
  incident = Incident(log_of(happenings))
  repairs = repair_list(incident, with_advice(incident, Map(), :every_account))
  for outcome in outcomes(incident, repairs) {
    own = happenings.filter(it => it.is_acme == (outcome.account == "acme"))
    expect outcome.final == Subscription {}.after_all(own.map(it => change_of(it.deed)))
    expect outcome.verdict != :differs
  }
}

test "all the advice gives each account what it would have had with no outage" (
  happenings: List<Happening>,
) {
  expect_advice_to_repair(happenings)
}

test "all the advice undoes the outage for every run of four events that bear on the status" {
  set_time_limit(120s)
  deeds: List<Deed> = [:upgrades(true), :renews(2), :misses, :cancels, :comes_back]
  steps = deeds.flat_map(deed => [Fate.goes_through, Fate.is_lost].map(fate => Happening {
    deed,
    fate,
    is_acme: true,
    replays_anyway: false,
  }))

  for first in steps {
    for second in steps {
      for third in steps {
        for fourth in steps { expect_advice_to_repair([first, second, third, fourth]) }
      }
    }
  }
}

test "whatever else is chosen, the advice revives nothing that was canceled later" (
  happenings: List<Happening>,
) {
  incident = Incident(log_of(happenings))
  var choices = Choices()
  for at, happening in happenings {
    if happening.replays_anyway { choices["e{at}"] = :replay }
  }

  repairs = repair_list(incident, with_advice(incident, choices, :every_account))
  for outcome in outcomes(incident, repairs) {
    var state = outcome.present
    for repair in outcome.repairs {
      is_canceled_later = incident.log.any(
        it => it.account == outcome.account
          and it.happened > repair.event.happened
          and it.change == cancellation
      )
      if is_canceled_later and not choices.has(repair.event.id) {
        expect not state.is_revived_by(repair.change)
      }

      state = state.after(repair.change)
    }
  }
}

// As JavaScript, `x == some(:drop)` has been true of every choice. These are the comparisons that
// the page makes in its place, and test/as_javascript.sh runs them there.
test "a choice is told from every other, and from no choice" {
  choices: List<Choice> = [
    :replay,
    :drop,
    :correct(Patch { plan: "Pro" }),
    :correct(Patch { plan: "Max" }),
    :correct(Patch { seats: :total(2) }),
    :correct(Patch { seats: :shift(2) }),
  ]
  incident = Incident([failed("a", 1, renewal(2)), ok("b", 2, cancellation)])
  undecided = entries(incident, Map())[0]
  for made, chosen in choices {
    entry = entries(incident, Map.of(["a"], id => (id, chosen)))[0]
    expect (entry.choice is some(:drop)) == (made == 1)
    expect entry.needs_asking(:replay) == (made != 0)
    expect undecided.choice != chosen
    for position, choice in choices {
      expect (chosen == choice) == (made == position)
      expect (entry.choice == choice) == (made == position)
      expect (entry.choice != choice) == (made != position)
    }
  }
}
