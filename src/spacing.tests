test "three shuttles together every half hour make a poor ten-minute service" {
  expect Spacing.of([0, 0, 1800, 0, 0, 1800])
    == Spacing { average_gap_seconds: 600, average_wait_seconds: 900, even_wait_seconds: 300 }
}

test "evenly spaced buses score exactly the even wait" {
  expect Spacing.of([601, 601, 601])
    == Spacing { average_gap_seconds: 601, average_wait_seconds: 300.5, even_wait_seconds: 300.5 }
}

test "a bus that's one second out of place shows in the score" {
  expect Spacing.of([599, 601])
    == Spacing { average_gap_seconds: 600, average_wait_seconds: 300.1, even_wait_seconds: 300 }
}

test "there's no score until two buses have left at different times" {
  expect Spacing.of([]) is none and Spacing.of([0, 0]) is none
}
