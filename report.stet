// What a run leaves behind, and its tables.

import unicode
import ./credits { Cap, Weight }

pub data Report {
  // The length of one accounting period.
  period: Duration,
  // The vCPUs, in the order that they were declared.
  vcpus: List<VcpuReport>,
  // `periods[p][v]` is vCPU v's usage in period p.
  periods: List<List<Usage>>,
  // How long each core was busy.
  cores: List<Duration>,
}

pub data VcpuReport { name: Text, weight: Weight, cap: Cap?, parking: Parking? = none }

// `steal` is how long the vCPU was ready but had no core.
pub data Usage { credit: Duration, used: Duration, steal: Duration }

// When and why a vCPU was parked. `at` is the start of its last slice.
pub data Parking { period: Size, at: Duration, cause: Cause }

pub type Cause =
  | failed(Text)
  // The action reported this much time, which is more than its slice had.
  | overran(Duration)
  // The action reported this as its time used or its wait.
  | negative_time(Duration)

Cause is Shown {
  fn text(self) -> Text {
    match self {
      :failed(reason) => "failed: {reason}"
      :overran(time) => "reported {micros(time)} us, which is more than its slice"
      :negative_time(time) => "reported a negative time, {micros(time)} us"
    }
  }
}

// One vCPU's usage over the whole run.
pub fn Report.total(self, vcpu: Size) -> Usage {
  require vcpu < @vcpus.size

  var total = Usage { credit: 0s, used: 0s, steal: 0s }
  for usage in @periods {
    total.credit += usage[vcpu].credit
    total.used += usage[vcpu].used
    total.steal += usage[vcpu].steal
  }

  total
}

pub Report is Shown {
  fn text(self) -> Text { "{@vcpu_table()}\n{@core_table()}" }
}

// A row for each vCPU. Its load is the part of one core that it used over the whole run, and its
// peak is the most that it used in one period.
pub fn Report.vcpu_table(self) -> Text {
  var rows: List<List<Text>> = [
    ["vCPU", "weight", "cap", "credit us", "used us", "steal us", "load", "peak us", "parked"],
  ]
  for i, vcpu in @vcpus {
    total = @total(i)
    var peak = 0s
    for usage in @periods { peak = max(peak, usage[i].used) }

    rows.push([
      vcpu.name,
      "{vcpu.weight}",
      if vcpu.cap is some(cap) { percent(cap.numerator, cap.denominator) } else { "-" },
      micros(total.credit),
      micros(total.used),
      micros(total.steal),
      load(total.used, @length()),
      micros(peak),
      if vcpu.parking is some(parking) {
        "in period {parking.period}, {parking.cause}"
      } else {
        "-"
      },
    ])
  }

  unicode.format_table(rows, [:left, :right, :right, :right, :right, :right, :right, :right])
}

// A row for each period, with one vCPU's usage in it.
pub fn Report.period_table(self, vcpu: Size) -> Text {
  require vcpu < @vcpus.size

  var rows: List<List<Text>> = [["period", "credit us", "used us", "steal us", "load"]]
  for number, usage in @periods {
    Usage { credit, used, steal } = usage[vcpu]
    rows.push(["{number}", micros(credit), micros(used), micros(steal), load(used, @period)])
  }

  unicode.format_table(rows, [:right, :right, :right, :right, :right])
}

// A row for each physical core.
pub fn Report.core_table(self) -> Text {
  var rows: List<List<Text>> = [["core", "busy us", "idle us", "load"]]
  for number, busy in @cores {
    rows.push(["{number}", micros(busy), micros(@length() - busy), load(busy, @length())])
  }

  unicode.format_table(rows, [:right, :right, :right, :right])
}

// How long the run lasted, in simulated time.
pub fn Report.length(self) -> Duration { @period * @periods.size }

fn micros(time: Duration) -> Text { time.micros().with_commas() }

fn load(used: Duration, available: Duration) -> Text { percent(used.micros(), available.micros()) }

// Rounds down to a tenth of a percent, so that 100.0% means all of it.
fn percent(part: Int, whole: Int) -> Text {
  tenths =
    part.mul_div(1000, whole, :floor) else panic("a part is no more than its whole, which isn't 0")
  "{tenths / 10}.{tenths % 10}%"
}
