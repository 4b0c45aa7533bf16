// Why a period's figures stay true once they're in the report.

part of vcpusched

// Later turns don't change the usage of a period that's over.
proof fn past_usage_stands(usage: [Usage], from: Int, to: Int, turns: [Turn], later: [Turn]) {
  require is_usage_between(usage, from, to, turns), continues_from(to, turns, later)

  claim is_usage_between(usage, from, to, later)
}
