test "a unit reads back from its text" (kind: Kind) {
  unit = Unit { kind, label: "X-1" }
  expect Unit.read("{unit}") == some(unit)
}

expect Unit.read(each("", "bag", "bag:", "van:V1", "bag:B:1", "Bag:B1")) is none
