test "no withdrawn question becomes current again when the numbers run out" {
  most = Int.max_value()
  var ledger = Ledger { tallies: Map.of_pairs([(7, Tally { put: most - 1, withdrawn: most - 1 })]) }
  ledger.put(7)
  expect ledger.standing(7, most) == :current and ledger.standing(7, most - 1) == :withdrawn

  ledger.withdraw(7)
  ledger.put(7)
  expect ledger.latest(7) == most and ledger.standing(7, most) == :withdrawn
}
