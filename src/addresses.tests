test "the spellings of one address have one key" {
  same = each("É@MÜLLER.de", "é@müller.de", "É@XN--MLLER-KVA.de", "é@xn--mller-kva.de")
  expect key(same) == "é@xn--mller-kva.de"
}

test "no letter outside ASCII stands for an ASCII one before the @" {
  for code in 0x80..0xd800 { expect key("{Char(code)}@example.com")[0] >= 0x80 }
}

// An invitation is listed by its key, and is canceled by what's listed.
test "a key is its own key" {
  for code in 0x80..0xd800 {
    once = key("{Char(code)}@a{Char(code)}.de")
    expect key(once) == once
  }
}
