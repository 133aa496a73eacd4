import system { FakeLog, FakeStdout }

test "the demo finds the contaminated copy" {
  var stdout = FakeStdout.new()
  code = with Console = edit stdout, Log = FakeLog.new() { main() }
  expect code == 0
  expect stdout.out.utf8_lossy().trim_end() == """
    Faithful copies: ((Arras:2,Bern:3):2,(Cluny:4,(Durham:2,Ely:1):2):1);
      Every distance fits.
    Contaminated copies: ((Arras:7/3,Bern:8/3):13/6,(Cluny:4.25,(Durham:2.25,Ely:0.75):1.75):7/12);
      No tree fits Arras, Ely, Durham, Bern.
      Bern to Ely is 7, but 95/12 in the tree
      Bern to Durham is 10, but 113/12 in the tree
      Arras to Ely is 8, but 91/12 in the tree
    An editor's tree differs by 2 splits.
      Only in ours: Arras, Bern | the rest
      Only in theirs: Arras, Cluny | the rest
    """
}
