// What taking all the advice achieves, on logs in which anything may have gone wrong.
import ./events { Delivery }
import ./fixtures { failed, minute, more_seats, ok, signup }
import ./incident { Incident }
import ./model
import ./outages { Outage, deliveries_of }
import ./queue { with_advice }
import ./repairs { repair_list }
import ./subscription { Field, Subscription }

fn advised_result(log: [Delivery], account: Str) -> Subscription {
  incident = Incident(log)
  model.after_running(
    log,
    repair_list(incident, with_advice(incident, Map(), :every_account)),
    account,
  )
}

// Whether the rule against reviving may keep the account canceled, though the proper order doesn't.
fn may_stay_canceled(log: [Delivery], account: Str) -> Bool {
  events = model.first_lines(log).filter(event => event.account == account)
  is_held_back = events.any(
    lost => not model.went_through(log, lost.id)
      and events.any(
        other => other.id != lost.id
          and model.cancels(other.change)
          and (other.happened <= lost.happened <= model.at_the_latest(log, other)
            or other.happened > lost.happened and other.change.kind is :corrected)
      )
  )
  model.is_canceled(model.present(log, account))
    and (is_held_back or not model.is_canceled(model.with_only_losses(log, account)))
}

// Whether a late or repeated success has put the seats out, and no repair has touched them since.
fn has_stray_seats(log: [Delivery], account: Str) -> Bool {
  has_repair = log.any(
    line => line.account == account
      and line.has_succeeded
      and line.change.patch.seats != :shift(0)
      and (line.change.kind is :corrected
        or log.any(it => it.id == line.id and not it.has_succeeded))
  )
  not has_repair and model.present(log, account).seats != model.with_only_losses(log, account).seats
}

test "all the advice mends each value that a loss has a bearing on, and spoils none" (
  outage: Outage,
) {
  log = deliveries_of(outage)
  for account in ["acme", "zed"] {
    (present, proper) = (model.present(log, account), model.proper(log, account))
    final = advised_result(log, account)
    for field in Field.all {
      if present.agrees_on(field, proper) {
        expect final.agrees_on(field, proper)
      } else if not model.with_only_losses(log, account).agrees_on(field, proper) {
        is_excused = match field {
          :status => model.is_canceled(final) and may_stay_canceled(log, account)
          // No event can take back a total that only a correction gave.
          :seats => has_stray_seats(log, account)
            or present.seats is :total(_) and proper.seats is :shift(_)
          :plan | :paid_through => false
        }

        expect final.agrees_on(field, proper) or is_excused
      }
    }
  }
}

test "where a repeated or late success has put the seats out, a loss is owed just its own" {
  lost = failed("c", 4, more_seats(2))
  repeated = [ok("a", 1, signup), ok("b", 2, more_seats(3)), ok("b", 3, more_seats(3)), lost]
  expect advised_result(repeated, "acme").seats == :total(13)
  late = [Delivery { ..ok("a", 1, signup), processed: minute(3) }, ok("b", 2, more_seats(3)), lost]
  expect advised_result(late, "acme").seats == :total(7)
}
