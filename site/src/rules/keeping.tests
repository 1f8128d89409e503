import ./events { Delivery }
import ./fixtures { cancellation, date_only, failed, more_seats, ok, signup, upgrade }
import ./subscription { Change, Patch, correction }

const start = ok("a", 1, signup)
const lost_upgrade = failed("b", 2, upgrade("Team"))
const two_more = Patch { seats: :shift(2) }
const choices: List<Choice> = [:replay, :drop, :correct(two_more)]

// What becomes of a choice for b: "kept", or why it's lost.
fn fate(choice: Choice, newer: [Delivery], earlier: [Delivery] = [start, lost_upgrade]) -> Text {
  decided = Decided { failures: Map.of_pairs([("b", choice)]) }
  carryover = carry_over(Incident(earlier), decided, Incident(newer))
  if carryover.lost_choices.get("b") is some(loss) {
    expect carryover.kept.count() == 0
    return loss.name
  }

  expect carryover.kept == decided
  "kept"
}

// For a replay, a drop and a substitute.
fn fates(newer: [Delivery]) -> List<Text> { choices.map(choice => fate(choice, newer)) }

test "a choice is kept whatever the order, and whatever else has happened" {
  newer: List<Delivery> = match each(0..4) {
    0 => [lost_upgrade, start]
    1 => [lost_upgrade]
    2 => [failed("b", 9, upgrade("Team")), start, lost_upgrade]
    else => [start, lost_upgrade, ok("c", 3, cancellation)]
  }

  expect fates(newer) == ["kept", "kept", "kept"]
}

test "it's lost if its event has gone, or has another account, time, type or value" {
  expect fates([start, Delivery { ..lost_upgrade, id: "c" }]) == ["gone", "gone", "gone"]
  other = each(
    failed("b", 2, upgrade("Team"), "zed"),
    failed("b", 3, upgrade("Team")),
    failed("b", 2, Change { ..upgrade("Team"), kind: :downgraded }),
    failed("b", 2, upgrade("Max")),
    failed("b", 2, Change { kind: :upgraded, patch: Patch { ..two_more, plan: "Team" } }),
  )
  expect fates([start, other]) == ["changed", "changed", "changed"]
}

test "a date with no hour isn't the same time as its midnight" {
  midnight = failed("b", 0, more_seats(1))
  expect fate(:drop, [date_only(midnight)], earlier: [midnight]) == "changed"
  expect fate(:drop, [date_only(midnight)], earlier: [date_only(midnight)]) == "kept"
}

test "a replay is lost once its event succeeds, and any choice once it's no longer a failure" {
  expect fates([start, lost_upgrade, ok("b", 9, upgrade("Team"))]) == ["succeeded", "kept", "kept"]
  expect fates([start, ok("b", 2, upgrade("Team"))]) == ["succeeded", "succeeded", "succeeded"]
}

test "a substitute is lost once its correction succeeds, so that it isn't sent twice" {
  ran = ok(each("fix1_b", "fix12_b"), 9, correction(two_more))
  expect fates([start, lost_upgrade, ran]) == ["kept", "kept", "corrected"]
}

test "but not for one that failed, that's another event's, or that she had seen already" {
  (log, ran) = ([start, lost_upgrade], ok("fix1_b", 9, correction(two_more)))
  tried = Delivery { ..ran, has_succeeded: false }
  expect fate(:correct(two_more), log + [tried]) == "kept"
  expect fate(:correct(two_more), log + [Delivery { ..ran, id: "fix1_fix1_b" }]) == "kept"
  expect fate(:correct(two_more), log + [ran], earlier: log + [ran]) == "kept"
  expect fate(:correct(two_more), log + [tried, ran], earlier: log + [tried]) == "corrected"
}

test "a saved choice is lost if the earlier log doesn't show what it was for" {
  expect fate(:drop, [start, lost_upgrade], earlier: []) == "changed"
}
