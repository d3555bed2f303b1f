expect fraction_of(100, 1, 3) == 33.33
expect fraction_of(999_999_999_999.99, 3_000_000, 3_000_000) == 999_999_999_999.99

expect pro_rata(50, [60, 0, 40]) == [30, 0, 20]
expect pro_rata(1, [5, 5, 5]) == [0.33, 0.33, 0.34]
expect pro_rata(0, [0, 0]) == [0, 0]
expect pro_rata(0, []).is_empty()

test "the largest amounts are shared without overflowing" {
  most: Usd = 999_999_999_999.99
  expect pro_rata(most, [most, most]) == [499_999_999_999.99, 500_000_000_000]
}
