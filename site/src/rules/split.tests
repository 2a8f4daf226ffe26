import ./helpers { closing_on, day }

fn year(number: Int) -> Period {
  Period { start: day("{number}-01-01").day_number(), end: day("{number + 1}-01-01").day_number() }
}

test "an unpaid bill credits the buyer with the seller's days" {
  split = divide(3650, year(2027), false, closing_on("2027-02-01"))
  expect split.seller == Share { days: 31, amount: 310 }
  expect split.buyer == Share { days: 334, amount: 3340 }
  expect split.credit() == -310
}

test "a prepaid bill credits the seller with the buyer's days" {
  expect divide(3650, year(2027), true, closing_on("2027-02-01")).credit() == 3340
}

test "the closing day can be the seller's" {
  split = divide(3650, year(2027), false, closing_on("2027-02-01", belongs_to: :seller))
  expect split.seller == Share { days: 32, amount: 320 }
}

test "a leap year has 366 days to divide" {
  split = divide(3660, year(2028), false, closing_on("2028-03-01"))
  expect split.seller == Share { days: 60, amount: 600 }
  expect split.buyer == Share { days: 306, amount: 3060 }
}

test "when both parts end in half a cent, the seller's has the odd cent" {
  split = divide(100.01, year(2028), false, closing_on("2028-07-02"))
  expect split.seller == Share { days: 183, amount: 50.01 }
  expect split.buyer == Share { days: 183, amount: 50 }
}

test "a bill that doesn't touch the closing day belongs to one side" {
  expect divide(500, year(2027), true, closing_on("2026-06-01")).credit() == 500
  expect divide(500, year(2027), false, closing_on("2026-06-01")).credit() == 0
  expect divide(500, year(2027), true, closing_on("2028-06-01")).credit() == 0
  expect divide(500, year(2027), false, closing_on("2028-06-01")).credit() == -500
}
