fn sample() -> Report {
  Report {
    period: 3ms,
    vcpus: [
      VcpuReport { name: "web", weight: 256, cap: Cap { numerator: 2, denominator: 3 } },
      VcpuReport {
        name: "db",
        weight: 256,
        cap: none,
        parking: Parking { period: 0, at: 2ms, cause: :failed("bad sector") },
      },
    ],
    periods: [
      [
        Usage { credit: 1500us, used: 1500us, steal: 500us },
        Usage { credit: 1500us, used: 500us, steal: 1500us },
      ],
      [Usage { credit: 3ms, used: 2ms, steal: 250us }, Usage { credit: 0s, used: 0s, steal: 0s }],
    ],
    cores: [4ms],
  }
}

test "a report shows a table of vCPUs and one of cores" {
  expect "{sample()}".lines() == [
    "vCPU  weight    cap  credit us  used us  steal us   load  peak us  parked",
    "web      256  66.6%      4,500    3,500       750  58.3%    2,000  -",
    "db       256      -      1,500      500     1,500   8.3%      500  in period 0, failed: bad sector",
    "",
    "core  busy us  idle us   load",
    "   0    4,000    2,000  66.6%",
  ]
}

test "each vCPU has a table of its periods" {
  expect sample().period_table(0).lines() == [
    "period  credit us  used us  steal us   load",
    "     0      1,500    1,500       500  50.0%",
    "     1      3,000    2,000       250  66.6%",
  ]
}

test "a name or a reason with a line break can't add a row" {
  var report = sample()
  report.vcpus[0].name = "web\nforged"
  report.vcpus[0].parking = Parking { period: 1, at: 3ms, cause: :failed("a\nb") }
  expect report.vcpu_table().lines().size == 3
}

test "a bad report of time is shown as the action gave it" {
  expect "{Cause.overran(1500us)}" == "reported 1,500 us, which is more than its slice"
  expect "{Cause.negative_time(-1us)}" == "reported a negative time, -1 us"
}
