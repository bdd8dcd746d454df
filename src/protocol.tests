test "a join names a session and a role, with or without a line ending" {
  expect parse("join ann-1 sensor{each("", "\n", "\r\n")}") == :join("ann-1", :sensor)
  expect parse("join {"a".repeat(32)} button") == :join("a".repeat(32), :button)
}

test "a malformed join isn't a message" {
  expect parse(each("", "join", "join ann", "join ann judge", "join ann button 2")) is none
  expect parse("join {each("a".repeat(33), "a/b", "é")} button") is none
}
