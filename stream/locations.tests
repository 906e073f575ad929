test "offsets count bytes, and columns count characters" {
  var locator = Locator.new("é$\r\n\n∑x$", Location { offset: 100, line: 7, column: 1 })
  expect locator.locate(0) == Location { offset: 100, line: 7, column: 1 }
  expect locator.locate(2) == Location { offset: 102, line: 7, column: 2 }
  expect locator.locate(9) == Location { offset: 109, line: 9, column: 2 }
  expect locator.locate(10) == Location { offset: 110, line: 9, column: 3 }
}
