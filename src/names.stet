// Says which names `release` takes for the same container.
must not panic

// Two names have the same key if they differ only in spaces or ASCII letter case.
pub fn key(name: Str) -> List<u8> {
  name.bytes.filter(byte => byte != ' ').map(byte => byte.lower_ascii())
}

expect key(" msKu  123456 7 ") == key("MSKU1234567")
expect key("A-1") != key("A1")
expect key("A[") != key("A\{")
expect key("É") != key("é")
