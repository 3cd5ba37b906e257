test "waiting folders are taken to be like their siblings" {
  // It's halfway through the third of ten folders, which take 100 operations each.
  branches = [
    Branch { entered: 3, waiting: 7, spent: 250 },
    Branch { entered: 0, waiting: 0, spent: 0 },
  ]
  expect operations_left(branches, names: 50, folders: 3) == 750.0
}

test "the time left follows the recent speed" {
  start = Clock.monotonic()
  var forecast = Forecast.new(start)
  expect forecast.update(start + 1s, done: 1000, left: 5000.0) == 5s
  for round in 1..4 {
    _ = forecast.update(start + 1s + 1s * round, 1000 + 10 * round, 5000.0)
  }

  expect forecast.update(start + 5s, done: 1040, left: 5000.0) == 500s
}

test "there's no estimate at a standstill, or for a tree that seems endless" {
  start = Clock.monotonic()
  var forecast = Forecast.new(start)
  expect forecast.update(start + 1s, done: 0, left: 10.0) is none

  branches = List.filled(2000, Branch { entered: 1, waiting: 9, spent: 10 })
  expect forecast.update(start + 2s, done: 10, left: operations_left(branches, 1, 2000)) is none
}
