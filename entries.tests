// The claims share this type with the code, so they'd still hold if it let in "QX " or "*".
test "a code has capital letters and digits, and nothing else" {
  expect Code.of("") is none
  for n in 0..256 {
    char = Char(u8(n))
    is_allowed = "ABCDEFGHIJKLMNOPQRSTUVWXYZ0123456789".contains("{char}")
    for text in ["{char}", "{char}QX", "QX{char}"] {
      expect (Code.of(text) is not none) == is_allowed
    }
  }
}
