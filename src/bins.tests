fn item(size: SecondSize) -> Sizes { Sizes { first: size, second: size } }

test "both bins are filled where taking the first with room would fail" {
  expect fill([item(6), item(10)], Sizes { first: 10, second: 6 }, 16)
    == [Sizes { second: 6 }, Sizes { first: 10 }]
  expect fill([item(10), item(6)], Sizes { first: 10, second: 6 }, 16)
    == [Sizes { first: 10 }, Sizes { second: 6 }]
  expect fill([item(9), item(7)], Sizes { first: 10, second: 6 }, 16) is none
}

test "the last items and the first bin are preferred, and no more is taken than is needed" {
  room = Sizes { first: 127, second: 63 }
  expect fill([item(5), item(5), item(5)], room, 6)
    == [Sizes {}, Sizes { first: 5 }, Sizes { first: 5 }]
  expect fill([item(9), item(5)], room, 6) == [Sizes { first: 9 }, Sizes {}]
}
