test "a receipt is over, under or the same, and only so far while a bill is" {
  final = Register { charge: 4105, fees: 1401, is_final: true }
  expect final.compare(40.05) == "The receipt is $1.00 under."
  expect final.compare(41.06) == "The receipt is $0.01 over."
  expect final.compare(41.05) == "The receipt matches."
  expect Register { ..final, is_final: false }.compare(41.05) == "The receipt matches so far."
}
