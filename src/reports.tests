// Compares the reports of a 10-second test. Each is its bytes and its milliseconds.
fn compare(sent: (Count, Count), received: (Count, Count)) -> Fault? {
  inconsistency(
    Report { site: "a", attempt: 1, bytes: sent.0, ms: sent.1 },
    Report { site: "b", attempt: 1, bytes: received.0, ms: received.1 },
    10,
  )
}

test "up to 5% of what was sent may be missing" {
  expect compare((1_000, 10_000), (1_000, 10_000)) is none
  expect compare((1_000, 10_000), (950, 10_000)) is none
  expect compare((1_000, 10_000), (949, 10_000)) == :loss
  expect compare((1_000, 10_000), (1_001, 10_000)) == :excess
  expect compare((0, 10_000), (0, 10_000)) == :empty
  expect compare((Int.max_value(), 10_000), (1, 10_000)) == :loss
}

test "each end has to measure for about the length of the slot" {
  expect compare((1_000, 9_000), (1_000, 11_000)) is none
  ms: Count = each(0, 8_999, 11_001, Int.max_value())
  expect compare((1_000, ms), (1_000, 10_000)) == :duration
  expect compare((1_000, 10_000), (1_000, ms)) == :duration
}
