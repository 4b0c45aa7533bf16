import system { FakeLog, FakeStdout }

test "the demo holds the batch job to its cap, and parks the backup" {
  var stdout = FakeStdout.new()
  code = with Console = edit stdout, Log = FakeLog.new() { main() }
  expect code == 0
  expect stdout.out.utf8_lossy().lines()[..5] == [
    "vCPU      weight    cap  credit us    used us  steal us    load  peak us  parked",
    "web          512      -    922,223  1,000,000         0  100.0%  100,000  -",
    "batch        256  25.0%    461,115    250,000    50,000   25.0%   25,000  -",
    "database     256      -    461,108    136,000     9,400   13.6%   16,800  -",
    "backup       128      -    155,554     45,400   176,400    4.5%    7,600  in period 6, failed: can't read block 12",
  ]
}
