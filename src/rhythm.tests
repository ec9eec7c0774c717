import ./alphabet

test "a pattern is written with slashes and crosses, or with digits" {
  expect parse(each("x//", "011", "x1/")) == [Beat.weak, :strong, :strong]
  expect parse(each("", "x /", "2", "X/")) is none
  expect show([:weak, :strong, :strong]) == "x//"
}

test "each vowel is a syllable, and secondary stress is strong" {
  sounds = alphabet.of("D AY1 N AH0 M AY2 T".words().list()).sounds
  expect show(of(sounds)) == "/x/"
}

fn rhythms_up_to(syllables: Int) -> List<List<Beat>> {
  var all: List<List<Beat>> = [[]]
  for at in 0..(1 << syllables) - 1 {
    for beat in Beat.all { all.push(all[at] + [beat]) }
  }

  all
}

test "a mask tells apart all the rhythms of up to four syllables" {
  all = rhythms_up_to(6)
  for a in all {
    for b in all {
      expect mask(a).overlaps(mask(b)) == (a == b or (a.size > 4 and b.size > 4))
    }
  }
}

test "adding a sound to a mask adds it to each rhythm" (rhythms: List<List<Beat>>, last: Kind) {
  var before = no_rhythms, after = no_rhythms
  for beats in rhythms {
    before = before.union(mask(beats))
    after = after.union(mask(beats + [last].filter_map(kind => kind.beat)))
  }

  expect before.followed_by(last) == after
}
