test "an id names its event or its account only if it has the word, a round and an underscore" {
  expect event_corrected_by("fix12_evt_2") == "evt_2" and account_closed_by("fix12_evt_2") is none
  expect account_closed_by("close1_a_b") == "a_b" and event_corrected_by("close1_a_b") is none
  for id in ["fix_a", "fix1", "fixture_2", "close_a", "close1", "closed_a", "e1"] {
    expect event_corrected_by(id) is none and account_closed_by(id) is none
  }
}
