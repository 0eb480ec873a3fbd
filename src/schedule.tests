test "crowds add up while they overlap, and only count within the hours" {
  crowds = [
    Crowd { id: 1, guests: 100, starts_at: 0, ends_at: 100 },
    Crowd { id: 2, guests: 200, starts_at: 80, ends_at: 180 },
  ]

  schedule = Schedule(crowds, Hours { opens_at: 50, closes_at: 150 })
  expect schedule.guest_parts_between(0, 0, 200) == (50 + 140) * 3600
  expect schedule.guest_parts_between(3600, 80, 90) == 40 * 3600
  expect schedule.last_second(3600, 80, 40 * 3600) == 90
  expect schedule.last_second(3600, 80, 40 * 3600 - 1) == 89
}

test "a crowd's rate is rounded up to whole guests an hour" {
  crowds = [Crowd { id: 1, guests: 3, starts_at: 0, ends_at: 7200 }]
  schedule = Schedule(crowds, Hours { opens_at: 0, closes_at: 9000 })
  expect schedule.guest_parts_between(0, 0, 9000) == 4 * 3600
}
