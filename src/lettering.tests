// In Arial Bold, "Period 3" is 3.947 times as wide as its size.
expect Lettering.fitting("Period 3", 372) == Lettering { size: 26, width: 103 }
expect Lettering.fitting("Period 3", 80) == Lettering { size: 20, width: 79 }
expect Lettering.fitting("i", 372) == Lettering { size: 26, width: 7 }
expect Lettering.fitting("W".repeat(40), 372) == Lettering { size: 11, width: 372 }
expect Lettering.fitting("立体", 372) == Lettering { size: 26, width: 52 }
expect Lettering.fitting("\u{200b}", 372) == Lettering { size: 26, width: 1 }

test "accents take no room across, however they're typed" {
  for words in ["Géométrie", "Ge\u{301}ome\u{301}trie"] {
    expect Lettering.fitting(words, 372) == Lettering.fitting("Geometrie", 372)
  }
}

test "only a tall pile of accents makes a line smaller" {
  expect Lettering.fitting("Tiết học", 372).size == 26
  expect Lettering.fitting("a" + "\u{323}".repeat(39), 372).size == 1
  expect Lettering.fitting("a" + "\u{344}".repeat(39), 372).size == 1  // Each is two accents.
}
