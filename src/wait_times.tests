test "the report has a row for each floor with calls, from the bottom up" {
  var times = WaitTimes()
  times.count_pickup(10, 30s, 1)
  times.count_pickup(-1, 0s, 1)
  times.count_pickup(10, 15s, 1)
  times.count_canceled(2, 1)
  expect times.report() == """
    floor  picked up  mean wait  longest wait  canceled
       -1          1       0.0s          0.0s         0
        2          0          -             -         1
       10          2      22.5s         30.0s         0
      all          3      15.0s         30.0s         1

    """
}

test "a party counts once for each of its places" {
  var times = WaitTimes()
  times.count_pickup(3, 10s, 4)
  times.count_pickup(3, 60s, 1)
  times.count_canceled(3, 6)
  expect times.report().lines()[1] == "    3          5      20.0s         60.0s         6"
}

test "with no calls there are only the totals" {
  expect WaitTimes().report().lines()[1] == "  all          0          -             -         0"
}
