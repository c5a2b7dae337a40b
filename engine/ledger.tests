test "requests may be answered out of order, and each frees its place once it's collected" {
  var ledger = Ledger.new(2)
  (first, second) = (Request { tag: 7, op: :nop }, Request { tag: 8, op: :nop })
  expect ledger.reserve(2, proof_only([first, second]))
  expect not ledger.reserve(1, proof_only([first]))

  ledger.post(proof_only(1), Completion { tag: 8, status: :canceled })
  expect ledger.posted() == 1 and ledger.reserved() == 1 and ledger.room() == 0
  expect ledger.pop() == Completion { tag: 8, status: :canceled } and ledger.pop() is none
  expect ledger.room() == 1
}
