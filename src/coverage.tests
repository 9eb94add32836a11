fn days(first: DayNumber, last: DayNumber) -> Days { Days { first, last } }

expect gaps([], days(1, 9)) == [days(1, 9)]
expect gaps([days(5, 20), days(-3, 4)], days(1, 9)).is_empty()

expect gaps([days(6, 8), days(2, 4), days(3, 3)], days(1, 9))
  == [days(1, 1), days(5, 5), days(9, 9)]

expect gaps([days(-9, 0), days(12, 13), days(15, 16)], days(1, 9)) == [days(1, 9)]
