test "a join names a session and a role, with or without a line ending" {
  expect parse("join ann-1 sensor{each("", "\n", "\r\n")}") == :join("ann-1", :sensor)
  expect parse("join AZ_az-09 feedback") == :join("AZ_az-09", :feedback)
  expect parse("join {"a".repeat(32)} button") == :join("a".repeat(32), :button)
}

test "a malformed join isn't a message" {
  expect parse(each("", "join", "join ann", "join ann judge", "join ann button 2")) is none
  expect parse("join {each("a".repeat(33), "a/b", "é")} button") is none
}

test "any bytes may follow a touch's number, up to 512 in all" (payload: List<u8>, number: u32) {
  touch = concat(["touch {number} ", payload])
  expect parse(touch) == if touch.size <= 512 { :act(:touch(number)) } else { none }
  expect parse("touch {number}{each("", "\n", "\r\n")}") == :act(:touch(number))
}

test "a confirmation and an answer" {
  expect parse("got 4294967295\n") == :act(:got(4_294_967_295))
  expect parse("answer 12 1") == :act(:answer(12, :first))
  expect parse("answer 12 2\n") == :act(:answer(12, :second))
}

test "nothing may follow a confirmation or an answer" {
  expect parse(each("got 1 2", "answer 12 1 2", "answer 12 2 1")) is none
}

test "a number that's malformed or out of range isn't accepted" {
  bad = each("", "-1", "x", "1x", "4294967296", "9".repeat(30))
  expect parse(each("touch {bad}", "got {bad}", "answer {bad} 1", "answer 1 {bad}")) is none
  expect parse(each("answer 1 0", "answer 1 3")) is none
}

test "a pong names the sensor or the feedback device, and a number" {
  expect parse("pong sensor 1\n") == :act(:pong(:sensor, 1))
  expect parse("pong feedback 4294967295") == :act(:pong(:feedback, 4_294_967_295))
  expect parse(each("pong button 1", "pong 1", "pong sensor -1", "pong sensor 1 2")) is none
  expect parse(ping(:sensor, 1)) is none
}
