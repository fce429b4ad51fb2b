test "a stem that no part has is the boundary" {
  expect choose_boundary("=_x", ["", "=_", "=_y"]) == "=_x"
}

test "a stem that a part has is made longer" {
  expect choose_boundary("=_x", ["a", "=_x"]) == "=_x0"
  expect choose_boundary("=_x", ["--=_x0\r\n", "in a line =_x1 too"]) == "=_x2"
}

test "a long run of digits can't make the boundary long" {
  expect choose_boundary("=_x", ["=_x{"0".repeat(1000)}"]) == "=_x1"
}

// If any other digit were chosen, content could force a boundary past MIME's 70 characters.
test "the digit that's added is the rarest in all of the parts" {
  rarest = each(0..10)
  once = List.filled_by(10, digit => "=_x{digit}")
  again = once.filter(guess => guess != "=_x{rarest}")
  expect choose_boundary("=_x", [once.join(" "), again.join(" ")]) == "=_x{rarest}0"
}

test "a thousand guesses cost only four digits" {
  guesses = List.filled_by(1000, n => "=_x{n.zero_pad(3)}")
  expect choose_boundary("=_x", [guesses.join(" ")]) == "=_x0000"
}
