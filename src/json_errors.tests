test with_plain_escapes {
  `"l\u00e9gende"` => `"légende"`
  `"one\u000atwo"` => `"one\ntwo"`
  `"l\u00..."`     => `"l\u00..."`
}
