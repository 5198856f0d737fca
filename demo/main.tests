import system { FakeLog, FakeStdout }

test "the examples end with a block that doesn't fit" {
  Env.args.answer_next([])
  var stdout = FakeStdout.new()
  code = with Console = edit stdout, Log = FakeLog.new() { main() }
  expect code == 1
  expect stdout.out.utf8_lossy() == """
    A is 2x2
         1    -2
         3     4
    ans is 1x1
        -1
    ans is 3x4
         1    -2     1     3
         3     4    -2     4
         0  1/10   1/5  3/10
    line 1, column 5: this 1x3 block can't go below the 2x2 block at line 1, column 2: their widths differ
    [A; 1:3]
     ~  ^^^

    """
}
