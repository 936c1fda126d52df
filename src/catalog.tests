test "a name is short, in lower case and safe in a path" {
  expect is_name(each("pdf", "wordperfect-5.1", "7z", "embedded_notes"))
  expect not is_name(each("", "PDF", "..", "a/b", "a b", "é"))
  expect is_name("a".repeat(64)) and not is_name("a".repeat(65))
}

test "a media type has two words" {
  expect MediaType.of(each("text/plain", "image/svg+xml")) is not none
  expect MediaType.of(each("", "text", "text/", "/plain", "a/b/c", "text/plain\r\nx: y")) is none
}
