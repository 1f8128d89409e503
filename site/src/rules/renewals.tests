import ./events { Delivery }
import ./fixtures { cancellation, failed, missed_payment, ok, reactivation, renewal, upgrade }
import ./incident { Incident }
import ./model
import ./outages { BillingOutage, Outage, deliveries_of, twists_of }
import ./subscription { Patch, correction }

fn ids_of(found: DoubtfulRenewal?) -> List<Text> {
  pair = found else return []
  [pair.cancellation.id, pair.renewal.id]
}

fn pair_in(log: [Delivery]) -> List<Text> {
  ids_of(Incident(log).histories["acme"].doubtful_renewal)
}

test "a renewal after a cancellation is in doubt if either has never succeeded" {
  expect pair_in([failed("a", 1, cancellation), ok("b", 2, renewal(2))]) == ["a", "b"]
  expect pair_in([ok("a", 1, cancellation), failed("b", 2, renewal(2))]) == ["a", "b"]
  expect pair_in([failed("a", 1, cancellation), failed("b", 2, renewal(2))]) == ["a", "b"]
  expect pair_in([ok("a", 1, cancellation), ok("b", 2, renewal(2)), failed("c", 3, renewal(3))])
    == []
}

test "a renewal is in doubt if it didn't find the subscription canceled when it first succeeded" {
  (lost, renewed) = (failed("a", 1, cancellation), ok("b", 4, renewal(2)))
  expect pair_in([lost, renewed, ok("a", 5, cancellation)]) == ["a", "b"]
  expect pair_in([lost, ok("a", 3, cancellation), renewed]) == []
  expect pair_in([lost, renewed, ok("a", 5, cancellation), ok("b", 6, renewal(2))]) == ["a", "b"]
  expect pair_in([ok("a", 1, cancellation), renewed, ok("b", 6, renewal(2))]) == []
}

test "retries and corrections count toward whether a renewal found the subscription canceled" {
  revived = [failed("u", 0, upgrade("Pro")), ok("a", 1, cancellation), ok("u", 2, upgrade("Pro"))]
  renewed = ok("b", 4, renewal(2))
  expect pair_in(revived + [renewed]) == ["a", "b"]
  expect pair_in(revived + [ok("fix", 3, correction(Patch { status: :canceled })), renewed]) == []
}

test "a renewal is only in doubt if it finds the subscription canceled in the proper order" {
  (lost, renewed) = (failed("a", 1, cancellation), ok("c", 3, renewal(2)))
  expect pair_in([lost, ok("b", 2, each(reactivation, upgrade("Pro"))), renewed]) == []
  expect pair_in([renewed, ok("b", 2, missed_payment), lost]) == ["a", "c"]
  expect pair_in([failed("a", 3, cancellation), renewed]) == ["a", "c"]
  expect pair_in([renewed, failed("a", 3, cancellation)]) == []
}

test "only the last cancellation before a renewal counts, and a correction isn't one" {
  (lost, renewed) = (failed("a", 1, cancellation), ok("c", 3, renewal(2)))
  expect pair_in([lost, ok("b", 2, cancellation), renewed]) == []
  expect pair_in([ok("a", 1, cancellation), failed("b", 2, cancellation), renewed]) == ["b", "c"]
  for status in [Patch { status: :canceled }, Patch { status: :active }] {
    expect pair_in([lost, ok("fix", 2, correction(status)), renewed]) == ["a", "c"]
    expect pair_in([failed("fix", 2, correction(status)), renewed]) == []
  }
}

test "the first pair that's in doubt is the one that's named" {
  expect pair_in([
    ok("a", 1, cancellation),
    ok("b", 2, renewal(2)),
    failed("c", 3, cancellation),
    ok("d", 4, renewal(3)),
    ok("e", 5, cancellation),
    failed("f", 6, renewal(4)),
  ]) == ["c", "d"]
}

test "each failure has the pair that the plain model finds for its account" (
  outage: Outage,
  billing: BillingOutage,
) {
  for log in [deliveries_of(outage), deliveries_of(twists_of(billing))] {
    for failure in Incident(log).failures {
      expect ids_of(failure.doubtful_renewal)
        == model.renewed_after_canceling(log, failure.event.account)
    }
  }
}
