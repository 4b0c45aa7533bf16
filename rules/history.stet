// What's claimed of the turns so far: that they never overlap, and that they're all the time that's
// been charged.

part of machine

pub spec fn total_time(turns: [Turn], vcpu: Int) -> Int {
  turns.sum(turn => if turn.vcpu == vcpu { turn.length } else { 0 })
}

// How long a vCPU ran in the turns that start from `from` and before `to`.
pub spec fn vcpu_time(turns: [Turn], vcpu: Int, from: Int, to: Int) -> Int {
  turns.sum(turn => if turn.vcpu == vcpu and from <= turn.start < to { turn.length } else { 0 })
}

pub spec fn core_time(turns: [Turn], core: Int) -> Int {
  turns.sum(turn => if turn.core == core { turn.length } else { 0 })
}
