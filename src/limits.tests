import ./fixtures { limits_of }

test "a limit may be reached exactly, and one that isn't given allows anything" {
  limits = limits_of(minutes: 150, cash: 24.50)
  expect limits.allow(Cost { minutes: 150, spares: 24.50 })
  expect not limits.allow(Cost { minutes: 151, spares: 0 })
  expect not limits.allow(Cost { minutes: 0, spares: 24.51 })
  expect limits_of(minutes: 0).allow(Cost { spares: 2_000_000 })
  expect limits_of(cash: 0).allow(Cost { minutes: Int.max_value() })
}

test "minutes are any whole number, 0 or more" {
  (text, count, shown) =
    each(("0", 0, "0"), ("000", 0, "0"), ("2400", 2400, "2400"), ("070", 70, "70"))
  expect MinuteLimit.read(text) is some(limit) and limit.count == count and "{limit}" == shown

  huge = "1" + "0".repeat(30)
  expect MinuteLimit.read(huge) is some(most) and most.count >= 1 << 48 and "{most}" == huge
}

test "nothing else is a number of minutes" {
  text = each("", "-1", "-0", "+5", "1.0", "1e3", "1_000", "2,400", " 5", "5 ", "0x10", "40h", "５")
  expect MinuteLimit.read(text) is none
}

test "cash is 0 to 1,000,000, with at most two decimals after a dot" {
  (text, grosze) =
    each(("0", 0), ("0.01", 1), ("89.5", 8950), ("007", 700), ("1000000.00", 100_000_000))
  expect CashLimit.read(text)?.amount.units == grosze
}

test "nothing else is an amount of cash" {
  text = each(
    "",
    ".",
    "5.",
    ".5",
    "1.500",
    "0.001",
    "1.2.3",
    "89,5",
    "-1",
    "-0",
    "+5",
    "1.+5",
    "1e3",
    "1_000",
    " 5",
    "5zł",
    "NaN",
    "1000000.01",
    "99999999999999999999",
  )
  expect CashLimit.read(text) is none
}
