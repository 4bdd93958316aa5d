import system { FakeLog, FakeStdout }

test "only kiruna's passes move when it retires" {
  var stdout = FakeStdout.new()
  code = with Console = edit stdout, Log = FakeLog.new() { main() }
  expect code == 0
  expect stdout.out.utf8_lossy() == """
    Pass         Winner    Once kiruna retires
    33591/92301  svalbard  same
    33591/92302  tromso    same
    43013/47310  tromso    same
    43013/47311  tromso    same
    57166/18342  kiruna    svalbard
    57166/18343  kiruna    rooftop
    25544/60412  rooftop   same
    25544/60413  nobody    same

    Who should have tracked 33591/92302?
    1. tromso    weight 2  score 9fab478d7e9be3e3
    2. kiruna    weight 2  score 88daf5b99a362e5f
    3. svalbard  weight 3  score 3d6d4dbd00c7585a
    4. rooftop   weight 0  score 03b095fd98027389

    """
}
