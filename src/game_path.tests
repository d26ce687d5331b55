fn letter(code: Int) -> Char { Char.of(u32(code)) else panic("a case pair has characters") }

test "both cases of every letter are one file, whatever accent follows" {
  for pair in unicode.case_pairs().chunks(2) {
    for accent in ["", "\u{301}", "\u{307}", "\u{308}", "\u{30a}", "\u{30c}", "\u{323}\u{302}"] {
      expect key("a/{letter(pair[0])}{accent}") == key("A/{letter(pair[1])}{accent}")
    }
  }
}

test "an accented letter is one file, whether it's joined or apart" {
  for code in unicode.case_pairs() {
    expect key("{letter(code)}") == key(unicode.nfd("{letter(code)}"))
  }
}
