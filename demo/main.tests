import system { FakeLog, FakeStdout }

test "the demo measures two towns whose curves cross, and a county" {
  var stdout = FakeStdout.new()
  code = with Console = edit stdout, Log = FakeLog.new() { main() }
  expect code == 0
  expect stdout.out.utf8_lossy().lines() == [
    "Ashford: Gini 127/400, Theil 0.188",
    "  The top tenth has 18.8%.",
    "  The mean is 40000, and the median 40000.",
    "  P90/P10 is 15/2.",
    "  From 0 to 1/2: mean 22000, 60.0% farms, 40.0% mills",
    "  From 1/2 to 9/10: mean 53750, 50.0% farms, 50.0% mills",
    "  From 9/10 to 1: mean 75000, 100.0% mills",
    "  farms: 50.0% of people, 32.5% of income",
    "  mills: 50.0% of people, 67.5% of income",
    "  Gini: 9/80 within, 7/40 between, 3/100 overlap",
    "Brook: Gini 2/5, Theil 0.382",
    "  The top tenth has 30.0%.",
    "  The mean is 50000, and the median 25000.",
    "  P90/P10 is 6.",
    "  From 0 to 1/2: mean 25000, 100.0% harbor",
    "  From 1/2 to 9/10: mean 56250, 75.0% harbor, 25.0% hill",
    "  From 9/10 to 1: mean 150000, 100.0% hill",
    "  harbor: 80.0% of people, 40.0% of income",
    "  hill: 20.0% of people, 60.0% of income",
    "  Gini: 0 within, 2/5 between, 0 overlap",
    "They can't be ranked: in both, the bottom 9/20 has 9/40.",
    "The county's Gini index is from 37.2% to 46.7%.",
    "Its median is from 20000 to 260000/7.",
  ]
}
