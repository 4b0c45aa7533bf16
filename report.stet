// What a run leaves behind.

import ./credits { Cap, Weight }

pub data Report {
  // The length of one accounting period.
  period: Duration,
  // The vCPUs, in the order that they were declared.
  vcpus: List<VcpuReport>,
  // `periods[p][v]` is vCPU v's usage in period p.
  periods: List<List<Usage>>,
  // How long each core was busy.
  cores: List<Duration>,
}

pub data VcpuReport { name: Text, weight: Weight, cap: Cap?, parking: Parking? = none }

pub data Usage { credit: Duration, used: Duration }

// When and why a vCPU was parked. `at` is the start of its last slice.
pub data Parking { period: Size, at: Duration, cause: Cause }

pub type Cause =
  | failed(Text)
  // The action reported this much time, which is more than its slice had.
  | overran(Duration)
  // The action reported this as its time used or its wait.
  | negative_time(Duration)

// One vCPU's usage over the whole run.
pub fn Report.total(self, vcpu: Size) -> Usage {
  require vcpu < @vcpus.size

  var total = Usage { credit: 0s, used: 0s }
  for usage in @periods {
    total.credit += usage[vcpu].credit
    total.used += usage[vcpu].used
  }

  total
}
