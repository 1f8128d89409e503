import ./events { Delivery }
import ./fixtures {
  cancellation, date_only, failed, minutes_a_day, missed_payment, month, more_seats, ok,
  reactivation, renewal, signup, upgrade,
}
import ./incident { Incident }
import ./model
import ./outages { Outage, deliveries_of, whims_of }
import ./repairs { repair_list }
import ./subscription { Change }

// What closes acme if it has no other steps.
fn patch_for(log: [Delivery], wanted: [Field] = Field.all) -> Patch {
  history = Incident(log).histories["acme"]
  closing_patch(history, history.present, wanted)
}

const twice: List<Delivery> = [ok("b", 2, more_seats(3)), ok("b", 3, more_seats(3))]

test "seats are a total, or a change if neither side has one" {
  expect patch_for([ok("a", 1, signup)] + twice) == Patch { seats: :total(8) }
  expect patch_for([failed("a", 1, signup)] + twice, [:seats]) == Patch { seats: :total(8) }
  expect patch_for(twice) == Patch { seats: :shift(-3) }
}

test "a value that's unknown in the proper order is left alone" {
  patch = Patch { status: :past_due, plan: "Team", seats: :total(20), paid_through: month(2) }
  expect patch_for(twice + [ok("fix1_a", 4, correction(patch))]).is_empty()
}

test "a closing correction sets only what's wanted and wrong, and may overrule an earlier one" {
  log = [ok("a", 1, signup), ok("fix1_x", 4, correction(Patch { plan: "Team" }))] + twice
  expect patch_for(log) == Patch { plan: "Basic", seats: :total(8) }
  expect patch_for(log, [:status, :plan]) == Patch { plan: "Basic" }
}

// The cancellation succeeds only after the other line.
fn status_set(lost: Delivery, other: Delivery) -> Status? {
  patch_for([ok("a", 1, signup), lost, other, ok(lost.id, 3 * minutes_a_day, lost.change)]).status
}

const noon = minutes_a_day + 12 * 60

test "a signup, reactivation or change of plan is a comeback, even one that failed" {
  change =
    each(signup, reactivation, upgrade("Pro"), Change { ..upgrade("Pro"), kind: :downgraded })
  comeback = each(ok("c", noon + 1, change), failed("c", noon + 1, change))
  expect status_set(failed("b", noon, cancellation), comeback) is some(:active)
}

test "a renewal isn't a comeback, and nor is what a cancellation could have followed" {
  lost = failed("b", noon, cancellation)
  expect status_set(lost, ok("c", noon + 1, renewal(2))) is none
  expect status_set(lost, ok("c", noon, reactivation)) is none
  expect status_set(date_only(lost), ok("c", 2 * minutes_a_day - 1, reactivation)) is none
  expect status_set(date_only(lost), ok("c", 2 * minutes_a_day, reactivation)) is some(:active)
}

test "an earlier correction that cancels isn't undone, and one that revives is no comeback" {
  cancels = ok("fix1_x", 2, correction(Patch { status: :canceled }))
  revives = failed("fix1_y", 3, correction(Patch { status: :active }))
  expect patch_for([ok("a", 1, signup), cancels, revives]).is_empty()
}

test "a closing correction sets no status that would revive if the step above didn't run" {
  log = [ok("a", 1, cancellation), failed("b", 2, renewal(2)), ok("c", 3, missed_payment)]
  history = Incident(log).histories["acme"]
  replayed = history.present.after(renewal(2))
  expect replayed.status is some(:active) and history.proper.status is some(:past_due)
  expect obstacle(history, replayed, :status) is some(:no_comeback)
}

test "a closing correction sets what the plain model does, whatever was decided" (outage: Outage) {
  log = deliveries_of(outage)
  incident = Incident(log)
  steps = repair_list(incident, whims_of(outage))
  for account, history in incident.histories {
    before = model.after_running(log, steps, account)
    expect closing_patch(history, before, Field.all) == model.closing(log, before, account)
  }
}
