import ./advice { Choice }
import ./decisions { with_closing }
import ./events { Delivery }
import ./fixtures { cancellation, date_only, failed, more_seats, ok, signup, upgrade }
import ./model
import ./outages { Luck, Outage, Twist, closings_of, deliveries_of, whims_of }
import ./pool { Tab }
import ./queue { with_advice }
import ./repairs { repair_list }
import ./subscription { Change, Field, Patch, correction }
import ./verdicts { closing_list }

const start = ok("a", 1, signup)
const lost_upgrade = failed("b", 2, upgrade("Team"))
const two_more = Patch { seats: :shift(2) }
const choices: List<Choice> = [:replay, :drop, :correct(two_more)]

// With no other tab.
fn carried(earlier: Incident, decided: Decided, newer: Incident) -> Carryover {
  no_log = Incident([])
  carry_over(
    Pool(Tab { incident: earlier, decided }, Tab { incident: no_log, decided: Decided {} }),
    newer,
  )
}

// What becomes of a choice for b: "kept", or why it's lost.
fn fate(choice: Choice, newer: [Delivery], earlier: [Delivery] = [start, lost_upgrade]) -> Text {
  decided = Decided { choices: Map.of_pairs([("b", choice)]) }
  carryover = carried(Incident(earlier), decided, Incident(newer))
  if carryover.lost is [loss] {
    expect carryover.kept.count() == 0 and loss.decision == :choice("b", choice)
    return loss.reason.name
  }

  expect carryover.kept == decided
  "kept"
}

// For a replay, a drop and a substitute.
fn fates(newer: [Delivery]) -> List<Text> { choices.map(choice => fate(choice, newer)) }

test "a choice is kept whatever the order, and whatever else has happened" {
  newer: List<Delivery> = match each(0..4) {
    0 => [lost_upgrade, start]
    1 => [lost_upgrade]
    2 => [failed("b", 9, upgrade("Team")), start, lost_upgrade]
    else => [start, lost_upgrade, ok("c", 3, cancellation)]
  }

  expect fates(newer) == ["kept", "kept", "kept"]
}

test "a choice is lost if its event has gone, or has another account, time, type or value" {
  expect fates([start, Delivery { ..lost_upgrade, id: "c" }])
    == ["event_gone", "event_gone", "event_gone"]
  other = each(
    failed("b", 2, upgrade("Team"), "zed"),
    failed("b", 3, upgrade("Team")),
    failed("b", 2, Change { ..upgrade("Team"), kind: :downgraded }),
    failed("b", 2, upgrade("Max")),
    failed("b", 2, Change { kind: :upgraded, patch: Patch { ..two_more, plan: "Team" } }),
  )
  expect fates([start, other]) == ["event_changed", "event_changed", "event_changed"]
}

test "a date with no hour isn't the same time as its midnight" {
  midnight = failed("b", 0, more_seats(1))
  expect fate(:drop, [date_only(midnight)], earlier: [midnight]) == "event_changed"
  expect fate(:drop, [date_only(midnight)], earlier: [date_only(midnight)]) == "kept"
}

test "only a drop is kept once its event succeeds, and no choice once it's no longer a failure" {
  retried = [start, lost_upgrade, ok("b", 9, upgrade("Team"))]
  expect fates(retried) == ["succeeded", "kept", "succeeded"]
  expect fate(:correct(two_more), retried, earlier: retried) == "kept"
  expect fates([start, ok("b", 2, upgrade("Team"))]) == ["succeeded", "succeeded", "succeeded"]
}

test "a substitute is lost once its correction succeeds, so that it isn't sent twice" {
  ran = ok(each("fix1_b", "fix12_b"), 9, correction(two_more))
  expect fates([start, lost_upgrade, ran]) == ["kept", "kept", "corrected"]
}

test "a substitute outlasts a correction that failed, is another event's, or was known already" {
  (log, ran) = ([start, lost_upgrade], ok("fix1_b", 9, correction(two_more)))
  tried = Delivery { ..ran, has_succeeded: false }
  expect fate(:correct(two_more), log + [tried]) == "kept"
  expect fate(:correct(two_more), log + [Delivery { ..ran, id: "fix1_fix1_b" }]) == "kept"
  expect fate(:correct(two_more), log + [ran], earlier: log + [ran]) == "kept"
  expect fate(:correct(two_more), log + [tried, ran], earlier: log + [tried]) == "corrected"
}

test "a saved choice is lost if the earlier log doesn't show what it was for" {
  expect fate(:drop, [start, lost_upgrade], earlier: []) == "event_changed"
}

const counted_twice: List<Delivery> = [start, ok("c", 3, more_seats(1)), ok("c", 4, more_seats(1))]

// She has dropped b, and closed acme. This gives what the new list ends with, or why it's lost.
fn closing_fate(wanted: [Field], newer: [Delivery]) -> (List<Patch>, Text?) {
  decided = with_closing(Decided { choices: Map.of_pairs([("b", :drop)]) }, "acme", wanted)
  carryover = carried(Incident(counted_twice + [lost_upgrade]), decided, Incident(newer))
  loss = carryover.lost.first_where(it => it.decision == :closing("acme", wanted))
  if loss is none { expect carryover.kept.closings == decided.closings }
  closings = closing_list(results_of(Incident(newer), carryover.kept))
  (closings.map(closing => closing.patch), loss.map(it => "{it.reason.name}"))
}

test "a closing correction sets just the values that she chose, to the new proper order's" {
  log = counted_twice + [lost_upgrade]
  expect closing_fate([:seats], log) == ([Patch { seats: :total(6) }], none)
  expect closing_fate([:seats], log + [ok("d", 5, more_seats(10))])
    == ([Patch { seats: :total(16) }], none)
  expect closing_fate([:plan, :seats], log + [ok("d", 5, upgrade("Max"))])
    == ([Patch { seats: :total(6) }], none)
}

test "a closing correction outlasts a failure that has gone, but not one that's undecided" {
  expect closing_fate([:seats], counted_twice) == ([Patch { seats: :total(6) }], none)
  undecided = each(failed("b", 2, upgrade("Max")), failed("d", 5, upgrade("Max")))
  expect closing_fate([:seats], counted_twice + [undecided]) == ([], "undecided")
}

test "a closing correction is lost if its account has gone, matches, or differs in other values" {
  ran = ok("close1_acme", 9, correction(Patch { seats: :total(6) }))
  expect closing_fate([:seats], [ok("z", 1, signup, "zed")]) == ([], "account_gone")
  expect closing_fate([:seats], counted_twice + [ran]) == ([], "matches")
  expect closing_fate([:seats], counted_twice + [lost_upgrade, ran]) == ([], "nothing_to_set")
}

test "a kept choice is named if the newer log makes it revive, unless it did already" {
  (log, canceled) = ([start, lost_upgrade], [start, lost_upgrade, ok("c", 3, cancellation)])
  choice = each(Choice.replay, Choice.correct(Patch { status: :active }))
  decided = Decided { choices: Map.of_pairs([("b", choice)]) }
  expect carried(Incident(log), decided, Incident(canceled)).warnings.new_revivals == ["b"]
  expect carried(Incident(log), decided, Incident(log)).warnings.new_revivals == []
  expect carried(Incident(canceled), decided, Incident(canceled)).warnings.new_revivals == []
}

fn unadvised(choice: Choice, earlier: [Delivery], newer: [Delivery]) -> List<Text> {
  decided = Decided { choices: Map.of_pairs([("b", choice)]) }
  carried(Incident(earlier), decided, Incident(newer)).warnings.no_longer_advised
}

test "a kept choice that's no longer advised is named, unless it never was, or now revives" {
  log: List<Delivery> = [start, lost_upgrade]
  overtaken = log + [ok("c", 3, upgrade("Max"))]
  expect unadvised(:replay, log, overtaken) == ["b"] and unadvised(:drop, overtaken, log) == ["b"]
  expect unadvised(:replay, log, log) == [] and unadvised(:drop, log, overtaken) == []
  expect unadvised(:correct(two_more), log, overtaken) == []
  expect unadvised(:replay, log, log + [ok("c", 3, cancellation)]) == []
}

// What a newer export has in place of one event.
type Revision = the_same | left_out | luck(Luck) | another(Twist)

fn revised(outage: [Twist], revisions: [Revision]) -> List<Delivery> {
  var twists = outage.list(), missing = List<Text>()
  for position, revision in revisions.first_items(outage.size) {
    match revision {
      :the_same => {}
      :left_out => missing.push("e{position}")
      :luck(luck) => twists[position].luck = luck
      :another(twist) => twists[position] = twist
    }
  }

  deliveries_of(twists).filter(line => not missing.has(line.id))
}

test "just what the plain model would keep is kept, and the rest is counted as lost" (
  outage: Outage,
  revisions: List<Revision>,
  length: u8,
  left_out: Field?,
) {
  log = deliveries_of(outage.first_items(max(0, outage.size - length % 3)))
  newer = revised(outage, revisions)
  (before, after) = (Incident(log), Incident(newer))
  decided = Decided {
    choices: with_advice(before, whims_of(outage), :every_account),
    closings: closings_of(left_out),
  }

  carryover = carried(before, decided, after)
  kept = carryover.kept
  expect kept.count() + carryover.lost.size == decided.count()
  expect kept.choices
    == decided.choices.filter((id, choice) => model.keeps_choice(log, newer, id, choice))

  steps = repair_list(after, kept.choices)
  expect kept.closings == decided.closings.filter(
    (account, wanted) => model.keeps_closing(newer, kept.choices.keys(), steps, account, wanted)
  )
  expect closing_list(results_of(after, kept)).size == kept.closings.size
  expect carried(after, kept, after).kept == kept

  // Advice that she took is still the advice, or else she's told, and only once.
  named = carryover.warnings.new_revivals + carryover.warnings.no_longer_advised
  for entry in entries(after, kept.choices) {
    was_advised = entries(before, decided.choices)
      .any(it => it.id() == entry.id() and not it.is_against_advice())
    if not carryover.warnings.new_revivals.has(entry.id()) {
      expect named.has(entry.id()) == (was_advised and entry.is_against_advice())
    }
  }

  expect Set.of(named).size == named.size
}

test "of two tabs, each decision is kept or counted as lost, and this tab's comes first" (
  outage: Outage,
  their_revisions: List<Revision>,
  their_whims: Outage,
  revisions: List<Revision>,
  left_out: (Field?, Field?),
) {
  (my_log, their_log) = (deliveries_of(outage), revised(outage, their_revisions))
  newer = revised(outage, revisions)
  (my_incident, their_incident) = (Incident(my_log), Incident(their_log))
  mine = Decided {
    choices: whims_of(outage),
    closings: closings_of(left_out.0).filter((account, _) => account == "acme"),
  }

  theirs = Decided {
    choices: with_advice(their_incident, whims_of(their_whims), :every_account),
    closings: closings_of(left_out.1),
  }

  pool = Pool(
    Tab { incident: my_incident, decided: mine },
    Tab { incident: their_incident, decided: theirs },
  )
  carryover = carry_over(pool, Incident(newer))
  var kept = mine.choices.filter((id, choice) => model.keeps_choice(my_log, newer, id, choice))
  var total = mine.count() + theirs.count()
  for id, choice in theirs.choices {
    if mine.choices.get(id) is some(made) {
      if made == choice and model.is_same_event(my_log, their_log, id) { total -= 1 }
    } else if model.keeps_choice(their_log, newer, id, choice) {
      kept[id] = choice
    }
  }

  if mine.closings["acme"] == theirs.closings["acme"] { total -= 1 }
  expect carryover.kept.choices == kept
  expect carryover.kept.count() + carryover.lost.size == total
  for account, wanted in carryover.kept.closings {
    expect wanted == (mine.closings.get(account) else theirs.closings[account])
  }
}
