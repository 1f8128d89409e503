import ./rules/advice { Choice }
import ./rules/fixtures { cancellation, failed, more_seats, ok, renewal, signup }
import ./rules/incident { Incident }
import ./rules/repairs { repair_list }
import ./rules/subscription { Field }
import ./rules/verdicts { outcomes }

test "a replay lands after the cancellation, and its band is active again" {
  incident = Incident([ok("a", 1, signup), failed("b", 2, renewal(2)), ok("c", 3, cancellation)])
  repairs = repair_list(incident, Map.of(["b"], id => (id, Choice.replay)))
  tracks = lay_out(incident.histories["acme"], repairs)
  expect tracks.landings.map(it => (it.arrival, it.from, it.column))
    == [(:on_time, 0, 0), (:on_time, 2, 2), (:replayed, 1, 3)]
  expect tracks.proper_bands
    == [Band { status: :active, start: 0, end: 2 }, Band { status: :canceled, start: 2, end: 4 }]
  expect tracks.applied_bands.map(it => (it.status, it.start, it.end))
    == [(Status.active, 0, 2), (Status.canceled, 2, 3), (Status.active, 3, 4)]
}

test "late and repeated deliveries take columns of their own before now" {
  incident = Incident([
    failed("a", 1, renewal(2)), ok("b", 2, more_seats(1)), ok("a", 3, renewal(2)),
    ok("b", 4, more_seats(1)),
  ])
  tracks = lay_out(incident.histories["acme"], [])
  expect tracks.landings.map(it => (it.arrival, it.from, it.column))
    == [(:on_time, 1, 1), (:late, 0, 2), (:again, 1, 3)]
  expect (tracks.now, tracks.width) == (4, 5)
}

test "a closing correction lands last, in a column that can be kept for it" {
  incident = Incident([ok("a", 1, signup), failed("b", 2, renewal(2)), ok("c", 3, cancellation)])
  repairs = repair_list(incident, Map.of(["b"], id => (id, Choice.replay)))
  closing = outcomes(incident, repairs, Map.of(["acme"], it => (it, Field.all.list())))[0].closing
  tracks = lay_out(incident.histories["acme"], repairs, closing)
  expect tracks.landings[2..].map(it => (it.arrival, it.from, it.column))
    == [(:replayed, 1, 3), (:closing, none, 4)]
  expect tracks.applied_bands.last() == Band { status: :canceled, start: 4, end: 5 }
  expect lay_out(incident.histories["acme"], [], may_close: true).width == 5
}
