import system { FakeLog, FakeStdout }

test "the demo shows both schedules and the chain" {
  var stdout = FakeStdout.new()
  code = with Console = edit stdout, Log = FakeLog.new() { main() }
  expect code == 0
  expect stdout.out.utf8_lossy() == """
    The first schedule takes 215 minutes:
      saw    TTTTTTTTSSSS~~BBBBBcccddd
      sander ddddddd.ttttttsss..BBBBB...............CCCC
      booth  ssss~~~~~ddddd~ttttttt..BBBB~~~~~CCCCCC
    After swaps along the critical chain, it takes 155:
      saw    CCC~~TTTTTTTT~~BBBBB~~SSSS~~DDD
      sander ddddddd..cccctttttt.bbbbb.sss
      booth  ...ccccccddddd~sssstttttttbbbb
    The chain, in capitals above, is:
      0-15     chair  saw     starts at once
      25-65    table  saw     waits for the machine and a changeover of 10
      75-100   bench  saw     waits for the machine and a changeover of 10
      110-130  sign   saw     waits for the machine and a changeover of 10
      140-155  door   saw     waits for the machine and a changeover of 10

    """
}
