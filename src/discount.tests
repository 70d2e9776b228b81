test "credits are discounted with yearly compounding" {
  expect present_value(105, 5, 1) == 100
  expect present_value(1000, 5, 10) == 613.91
  expect present_value(1000, 6.25, 20) == 297.45
  expect present_value(1_000_000_000_000, 0.01, 100) == 990_050_328_741.21
}

test "half a cent goes to the estate" {
  expect present_value(0.13, 4, 1) == 0.13
  expect present_value(0.01, 100, 1) == 0.01 and present_value(0.01, 100, 2) == 0
}

test "credits that are already due have no wait" {
  terms = Terms { rate: 5, cycle: 20 }
  expect terms.years_early(2000, 2019) == 1
  expect terms.years_early(2000, each(2020, 2030)) == 0
}
