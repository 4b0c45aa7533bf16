// Why one pass over the vCPUs finds the lowest level.

part of machine

proof fn stays_ahead(a: Account, b: Account, c: Account) {
  require is_ahead(a, b, true), is_ahead(b, c, false)

  claim is_ahead(a, c, true)
}
