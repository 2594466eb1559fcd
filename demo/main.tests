import system { FakeLog, FakeStdout }

test "the demo finds the office's two communities, and the core of one" {
  var stdout = FakeStdout.new()
  code = with Console = edit stdout, Log = FakeLog.new() { main() }
  expect code == 0
  expect stdout.out.utf8_lossy() == """
    9 people, 14 links, 7 triangles
    Groups with each link in at least 1 triangle:
      Ann, Bo, Cy, Di, Ed
      Flo, Gus, Hal, Ivy
    Groups with each link in at least 2 triangles:
      Ann, Bo, Cy, Di
    Flo could meet Ivy through Gus and Hal (1.82)
    Ann could meet Ed through Cy and Di (1.44)
    Bo could meet Ed through Cy and Di (1.44)

    """
}
