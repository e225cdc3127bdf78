test "late lots and then lost bytes come first, by priority, and then what's left on board" {
  aims = [
    Aim { harm: :late, priority: 9 },
    Aim { harm: :lost, priority: 9 },
    Aim { harm: :late, priority: 8 },
    Aim { harm: :lost, priority: 0 },
    Aim { harm: :left, priority: 9 },
    Aim { harm: :left, priority: 0 },
  ]
  at = each(0..aims.size)
  var one = Score {}, many = Score { delay: 1_000_000 }
  one.add(aims[at].harm, aims[at].priority, 1)
  for later in aims[at + 1..] { many.add(later.harm, later.priority, 1_000_000) }
  expect many < one
}
