import system { FakeLog, FakeStdout }

test "the demo answers its four questions" {
  var stdout = FakeStdout.new()
  code = with Console = edit stdout, Log = FakeLog.new() { main() }
  expect code == 0
  expect stdout.out.utf8_lossy().lines() == [
    "The couriers swap places in 3 rounds:",
    "  Mill > Square > Market > Harbor",
    "  Harbor > Market > Square > Mill",
    "Farm Road meets High Street at Square.",
    "Old Road meets High Street at Square.",
    "High Street meets Quay Street at Market.",
    "West, Center, East is Mill > Square > Market > Harbor, in 19 minutes.",
    "The strong product is refused: the graph needs at least 25 nodes and 100 edges, "
      + "but the limit is 50 nodes and 80 edges.",
  ]
}
