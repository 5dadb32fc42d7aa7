test "the verdict puts warmth before money" {
  (colder, warmer) = (ColdGap { steps: 3, next_day: 2 }, ColdGap { steps: -3, next_day: -2 })
  expect judge(colder, -900_000) == :colder(colder)
  expect judge(warmer, 900_000) == :warmer(colder)

  // Cold in the shift and cold in the next day weigh the same.
  even = ColdGap { steps: 0, next_day: -2 }
  expect judge(even, -900_000) == :cheaper(900_000)
  expect judge(even, 900_000) == :dearer(900_000)
  expect judge(even, 999) == :level
}

test "a plan that's no colder than never stopping, but dearer, isn't said to have saved" {
  (colder, warmer) = (ColdGap { steps: 3, next_day: 2 }, ColdGap { steps: -3, next_day: -2 })
  even = ColdGap { steps: 0, next_day: -2 }
  expect judge_unaided(warmer, 900_000) == :unaided_dearer(900_000, colder)
  expect judge_unaided(even, 1) == :unaided_dearer(1, none)
  expect judge_unaided(colder, 900_000) == :unaided_colder(colder)
  expect judge_unaided(warmer, -900_000) == :unaided(900_000)
  expect judge_unaided(even, 0) == :unaided(0)
}
