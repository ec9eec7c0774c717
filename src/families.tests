test "each line is a family, and comments and blank lines are passed over" {
  known = alphabet.of(["P", "T", "K", "D", "stops", "voiceless"])
  families = parse("\u{feff}# stops\r\nP T\tK # voiceless\r\n\r\nT D", known)
  expect families.lines_by_name == [[1], [1, 3], [1], [3], [], []]
  expect families.strangers.is_empty()
}

test "sounds are related only within one family" {
  families = parse("P T K\nT D", alphabet.of(["P", "T", "K", "D", "M"]))
  (p, t, k, d, m) = (Name(0), Name(1), Name(2), Name(3), Name(4))
  expect families.relate(p, k) and families.relate(d, t)
  expect not families.relate(p, d) and not families.relate(p, m)
}

test "names that the dictionary doesn't have are found" {
  expect parse("M n\nAY AY1 n", alphabet.of(["M", "AY1"])).strangers.keys() == ["n", "AY1"]
}

test "two sounds are related just when a line has both" (lines: List<word_lines.DrawnLine>) {
  known = alphabet.of(["P", "T", "K", "D"])
  families = parse(word_lines.laid_out(lines, known.names), known)
  expect families.strangers.is_empty()
  drawn = lines.map(line => word_lines.words_in(line, known.names))
  for a, first in known.names {
    for b, second in known.names {
      expect families.relate(Name(a), Name(b))
        == drawn.any(family => family.has(first) and family.has(second))
    }
  }
}
