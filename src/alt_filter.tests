test "Esc alone, Alt with a key that term_ui knows, and a paste are passed on as they are" {
  typed = each("\x1b", "q\x1b", "\x1bd", "\x1b[A\x1b[A", "\x1b\x1b[A", "\x1b[200~é\x1b[201~")
  expect without_false_escapes(typed) == typed
}

test "the keys around a false Esc are kept" {
  expect without_false_escapes("a\x1b\x1b") == "a"
  expect without_false_escapes("a\x1b\x1b[Eb") == "a\x1b[Eb"
  expect without_false_escapes("\x1b\x1b\x1bd") == "\x1bd"
}

test "a paste that ends with Esc still ends" {
  expect without_false_escapes("\x1b[200~a\x1b\x1b[201~").ends_with("\x1b[201~")
}

test "nothing but Esc is ever dropped" (pieces: List<List<u8>>) {
  typed = pieces.join("\x1b\x1b".bytes)
  expect without_false_escapes(typed).filter(byte => byte != escape)
    == typed.filter(byte => byte != escape)
}
