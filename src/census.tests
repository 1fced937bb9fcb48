import ./samples { stays_of }

test "a waiting animal is counted in care up to its last day, and never as leaving" {
  expect by_day(stays_of([(2, none), (0, :adopted), (3, :died), (2, :transferred)])) == [
    Day { in_care: 4, leaving: [1, 0, 0, 0] },
    Day { in_care: 3 },
    Day { in_care: 3, leaving: [0, 0, 1, 0] },
    Day { in_care: 1, leaving: [0, 0, 0, 1] },
  ]
}

expect by_day([]).is_empty()
