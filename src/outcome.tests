test "a fault's reason is cut after 500 characters, however many bytes they take" {
  letter = each("x", "é", "🐖")
  expect fault_reason(letter.repeat(500)) == letter.repeat(500)
  expect fault_reason(letter.repeat(each(501, 9_999))) == "{letter.repeat(500)}..."
}
