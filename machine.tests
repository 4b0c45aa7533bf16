import ./credits { Cap }

fn uncapped(weight: Weight) -> Account { Account { weight, cap: none } }

// Runs a period in which every vCPU uses all that it's offered, and returns the turns.
fn busy_period(edit machine: Machine) -> List<Turn> {
  var turns = List<Turn>()
  machine.advance_period()
  while machine.next_turn() is some(turn) {
    machine.end_turn(turn, Ending { used: turn.length })
    turns.push(turn)
  }

  turns
}

test "the vCPU with the most credit runs, and the earliest declared wins a tie" {
  var machine = Machine.new(1, 40, 10, 1, :credit, [uncapped(1), uncapped(3)])
  expect busy_period(edit machine).map(turn => turn.vcpu) == [1, 1, 0, 1]
}

test "a turn ends where its vCPU's credit does" {
  var machine = Machine.new(1, 10, 10, 1, :credit, [uncapped(1), uncapped(1), uncapped(1)])
  expect busy_period(edit machine).map(turn => turn.length) == [4, 3, 3]
}

test "a vCPU with credit for two cores still runs on one" {
  var machine = Machine.new(2, 30, 10, 1, :credit, [uncapped(1)])
  expect busy_period(edit machine).map(turn => turn.start) == [0, 10, 20]
  expect machine.cores.map(core => core.busy) == [30, 0]
}

test "a cap leaves the core idle, and starts again in each period" {
  var machine = Machine.new(1, 100, 10, 1, :credit, [Account { weight: 1, cap: Cap.percent(25) }])
  for start in [0, 100] {
    expect busy_period(edit machine).map(turn => (turn.start - start, turn.length))
      == [(0, 10), (10, 10), (20, 5)]
  }
}

test "time that a capped vCPU can't use goes to one that's out of credit" {
  var machine =
    Machine.new(1, 100, 10, 1, :credit, [Account { weight: 9, cap: Cap.percent(20) }, uncapped(1)])
  _ = busy_period(edit machine)
  expect machine.accounts.map(account => (account.credit, account.used)) == [(90, 20), (10, 80)]
}

test "a wait frees the core, and can last into a later period" {
  var machine = Machine.new(1, 100, 10, 1, :credit, [uncapped(1)])
  machine.advance_period()
  machine.end_turn(machine.next_turn() else panic("it's ready"), Ending { used: 4, wait: 190 })
  expect machine.next_turn() is none
  expect busy_period(edit machine) == [Turn { vcpu: 0, core: 0, start: 194, length: 6 }]
}

test "a vCPU with nothing to do sits out the rest of the period" {
  var machine = Machine.new(1, 100, 10, 1, :credit, [uncapped(1)])
  machine.advance_period()
  machine.end_turn(machine.next_turn() else panic("it's ready"), Ending {})
  expect machine.next_turn() is none
  expect busy_period(edit machine).size == 10
}

test "a parked vCPU gets no more turns, and the others share its later credits" {
  var machine = Machine.new(1, 11, 10, 1, :credit, [uncapped(5), uncapped(1), uncapped(1)])
  machine.advance_period()
  machine.end_turn(machine.next_turn() else panic("it's ready"), Ending { parks: true })
  expect machine.next_turn()?.vcpu == 1
  expect busy_period(edit machine).all(turn => turn.vcpu != 0)
  expect machine.accounts.map(account => account.credit) == [0, 6, 5]
}

test "a head start is at most a slice for each vCPU, and is lost by a wait" {
  (wait, head_start) = each((0, 4_000), (1_000, 0))
  accounts: List<Account> = [uncapped(1), uncapped(2), uncapped(2), uncapped(2)]
  var machine = Machine.new(2, 30_000, 1_000, 1, :fair, accounts)
  for _ in 0..10 {
    machine.advance_period()
    while machine.next_turn() is some(turn) {
      used = if turn.vcpu < 2 { turn.length } else { 0 }
      waits = turn.vcpu == 1 and turn.start == 270_000
      machine.end_turn(turn, Ending { used, wait: if waits { wait } else { 0 } })
    }
  }

  machine.advance_period()
  expect machine.accounts.map(account => Int(account.debt)) == [1_000, -head_start, 0, 0]
}

test "a head start is no longer than the run so far, and counts a long slice as one period" {
  off = Account { weight: 1, cap: Cap.percent(0) }
  var machine = Machine.new(3, 10, 25, 1, :fair, [uncapped(1), uncapped(1_000), off, off])
  var debts = List<Int>()
  for _ in 0..7 {
    _ = busy_period(edit machine)
    debts.push(machine.accounts[1].debt)
  }

  expect debts == [0, 10, -20, -30, -40, -40, -40]
}
