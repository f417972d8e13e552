fn amounts(amount: Amount, weights: [Weight]) -> List<Money> {
  stakes = weights.map(weight => Stake { depot: "D", weight })
  Compensation.split(amount, stakes).shares.map(share => share.amount)
}

expect amounts(100.00, [2, 1]) == [66.67, 33.33]
expect amounts(1.00, [1, 1, 1]) == [0.34, 0.33, 0.33]
expect amounts(0.01, [1, 2, 1]) == [0.00, 0.01, 0.00]
expect amounts(1_000_000_000.00, [2]) == [1_000_000_000.00]
