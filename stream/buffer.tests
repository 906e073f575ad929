test "a line of nothing but white space ends a paragraph" {
  var buffer = Buffer.new()
  expect buffer.push("a\nb\n\nc\r\n \t\r\n\nd\n%\n") == ["a\nb\n\n", "c\r\n \t\r\n", "\n"]
  expect buffer.pending == "d\n%\n"
}

test "a line is judged as a whole, wherever it's cut" {
  var buffer = Buffer.new()
  for chunk in ["a", " ", "\n", "", " ", "\r"] { expect buffer.push(chunk).is_empty() }
  expect buffer.push("\nb") == ["a \n \r\n"]
}
