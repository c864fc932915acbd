import system { FakeLog, FakeStdout }

test "the demo measures two towns whose curves cross, and a county" {
  var stdout = FakeStdout.new()
  code = with Console = edit stdout, Log = FakeLog.new() { main() }
  expect code == 0
  expect stdout.out.utf8_lossy().lines() == [
    "Ashford: Gini 127/400, Theil 0.188",
    "  The top tenth has 18.8%.",
    "  farms: 50.0% of people, 32.5% of income",
    "  mills: 50.0% of people, 67.5% of income",
    "  Gini: 9/80 within, 7/40 between, 3/100 overlap",
    "Brook: Gini 2/5, Theil 0.382",
    "  The top tenth has 30.0%.",
    "  harbor: 80.0% of people, 40.0% of income",
    "  hill: 20.0% of people, 60.0% of income",
    "  Gini: 0 within, 2/5 between, 0 overlap",
    "They can't be ranked: in both, the bottom 9/20 has 9/40.",
    "The county's Gini index is from 37.2% to 46.7%.",
  ]
}
