test "a name is short, in lower case and safe in a path" {
  expect Name.of(each("pdf", "wordperfect-5.1", "7z", "embedded_notes")) is not none
  expect Name.of(each("", "PDF", "..", "a/b", "a b", "é")) is none
  expect Name.of("a".repeat(64)) is not none and Name.of("a".repeat(65)) is none
}

test "a media type has two words" {
  expect MediaType.of(each("text/plain", "image/svg+xml")) is not none
  expect MediaType.of(each("", "text", "text/", "/plain", "a/b/c", "text/plain\r\nx: y")) is none
}
