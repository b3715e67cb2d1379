fn options_in(field: [u8]) -> List<(u8, List<u8>)> {
  var found = Joiner()
  read_field(field, edit found)
  found.options.map(option => (option.code, option.value))
}

test "padding is skipped, and nothing is read after the end" {
  expect options_in([0, 53, 1, 3, 0, 0, 80, 0, 255, 12, 9]) == [(53, [3]), (80, [])]
}

test "a field may stop without an end" {
  expect options_in([]) == []
  expect options_in([53, 1, 3]) == [(53, [3])]
}

test "a value may hold the bytes for padding and the end" {
  expect options_in([1, 4, 255, 255, 255, 0, 53, 1, 3]) == [(1, [255, 255, 255, 0]), (53, [3])]
}

// This is the example in section 8 of RFC 3396.
test "pieces are joined in order" {
  field = concat([[67, 7], "/diskle", [67, 6], "ss/foo"])
  expect options_in(field) == [(67, copy "/diskless/foo".bytes)]
}

test "pieces are joined across other options and empty pieces" {
  expect options_in([43, 1, 7, 53, 1, 3, 43, 0, 43, 2, 8, 9]) == [(43, [7, 8, 9]), (53, [3])]
}

test "an option that runs past the end of its field is refused" {
  expect options_in([53, 1, 3, 12]) fails Truncated { code: 12 }
  expect options_in([12, 3, 'p', 'c']) fails Truncated { code: 12 }
}

test "a value is written in as few pieces as it can be" {
  (size, pieces) = each((0, 1), (1, 1), (255, 1), (256, 2), (510, 2), (511, 3))
  value = List.filled_by(size, i => u8(i % 251))
  var field = List<u8>()
  write_option(edit field, 121, value)
  expect field.size == size + 2 * pieces and field.size == written_size(size)
  expect options_in(field) == [(121, value)]
}
