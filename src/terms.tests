const usual = Terms { limit: 0.2, expires_on: 10, allowance: 5 }

test "a waiver covers up to its limit, before its expiry and within its allowance" {
  expect judge([usual], 0.2, 9, 4) == :excused
  expect judge([usual], 0.200001, 9, 4) == :over_limit
  expect judge([usual], 0.2, 10, 4) == :waiver_expired
  expect judge([usual], 0.2, 9, 5) == :out_of_days
  expect judge([], 0.2, 9, 4) == :no_waiver
}

test "a loose waiver can't borrow a strict one's time" {
  strict = Terms { limit: 0.05, expires_on: 99, allowance: 90 }
  expect judge([strict, usual], 0.1, 9, 5) == :out_of_days
  expect judge([usual, strict], 0.1, 10, 0) == :waiver_expired
  expect judge([usual, strict], 0.05, 10, 5) == :excused
}
