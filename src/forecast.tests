test "nothing is expected before anything has been seen" {
  expect Forecast.new(7, []).over(10) == 0
}

test "a short history is averaged over the days that it has, and rounded up" {
  forecast = Forecast.new(7, [1, 2])
  expect [0, 1, 2, 3].map(days => forecast.over(days)) == [0, 2, 3, 5]
}

test "days that leave the window are forgotten" {
  var forecast = Forecast.new(2, [90, 4, 2])
  expect forecast.over(1) == 3
  forecast.observe(0)
  expect forecast.over(1) == 1
}

test "the largest sales over the longest cover don't overflow" {
  most = 2_147_483_647
  expect Forecast.new(3, [most, most, most]).over(2 * most) == 2 * most * most
}
