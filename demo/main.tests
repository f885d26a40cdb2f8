import system { FakeLog, FakeStdout }

test "the badge is pasted twice, and its gradient once" {
  var stdout = FakeStdout.new()
  code = with Console = edit stdout, Log = FakeLog.new() { main() }
  expect code == 0
  expect stdout.out.utf8_lossy() == """
    Pasted n1, and reused 0 nodes.
      n3 lost its link to title (cleared).
    Pasted n6, and reused 2 nodes.
      n8 lost its link to title (cleared).
    palette: definitions
      n4: gradient
        n5: gold stop
    front: layer
    page: page
      n1: group, layer front
        n2: star, fill n4
        n3: arrow, connects_to n2, connects_to nothing
      n6: group, layer front
        n7: star, fill n4
        n8: arrow, connects_to n7, connects_to nothing

    """
}
