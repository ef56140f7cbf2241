test "a merge joins whole groups" with Families = new(5) {
  expect merge(0, 1) == :joined
  expect merge(2, 3) == :joined
  expect not are_together(0, 3)
  expect merge(1, 2) == :joined
  expect are_together(0, 3) and not are_together(0, 4)
  expect merge(3, 0) == :already_together
}

test "a document is always together with itself" with Families = new(1) {
  expect are_together(0, 0)
  expect merge(0, 0) == :already_together
}

test "a number outside the collection is refused" with Families = new(3) {
  document = each(-1, 3, 4, 1 << 32, Int.min_value(), Int.max_value())
  unknown = UnknownDocument { document }
  expect merge(0, document) fails error and error == unknown
  expect merge(document, 0) fails error and error == unknown
  expect are_together(document, document) fails error and error == unknown
  expect not are_together(0, 1)
}

test "an empty collection has no documents" with Families = new(0) {
  expect merge(0, 0) fails UnknownDocument { document: 0 }
}

expect new(-1) fails InvalidCount { count: -1 }
expect new(max_documents + 1) fails InvalidCount { .. }
expect new(max_documents) succeeds
