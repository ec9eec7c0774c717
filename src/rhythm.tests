import ./alphabet

pub fn valid_pattern(marks: Str, style: Style, end: Bool) -> Pattern {
  parse(marks, style, end) else panic("a test's pattern is valid")
}

test "a pattern is written with slashes and crosses, or with digits" {
  style = each(Style.all)
  expect parse(each("x//", "011", "x1/"), style)?.slots == [Slot.weak, :strong, :strong]
  expect parse(each("", "x /", "2", "X/", "E"), style) is none
  expect parse("011", style) is some(pattern) and "{pattern}" == "x//"
}

test "only a pattern that's sung may have e" {
  expect parse("e01", :sung) is some(pattern) and "{pattern}" == "ex/"
  expect parse("e01", :spoken) is none
}

test "a word fills all of a pattern, or just its end if that's enough" {
  sounds = alphabet.of("D IH0 L AY1 T".words().list()).sounds
  for end in [false, true] {
    filled = ["x/", "e/", "ee", "//", "ex", "/", "e", "/x/", "xee", "x/e"].filter(marks => {
      parse(marks, :sung, end) is some(pattern)
        and pattern.left_before(sounds) is some(left)
        and pattern.may_leave(left)
    })

    expect filled.join(" ") == if end { "x/ e/ ee /x/ xee" } else { "x/ e/ ee" }
  }
}

test "each vowel is a syllable, and secondary stress is strong" {
  sounds = alphabet.of("D AY1 N AH0 M AY2 T".words().list()).sounds
  expect show(sounds) == "/x/"
}

fn rhythms_up_to(syllables: Int) -> List<List<Beat>> {
  var all: List<List<Beat>> = [[]]
  for at in 0..(1 << syllables) - 1 {
    for beat in Beat.all { all.push(all[at] + [beat]) }
  }

  all
}

test "a mask tells apart all the rhythms of up to four syllables" {
  all = rhythms_up_to(6)
  for a in all {
    for b in all {
      expect mask(a).overlaps(mask(b)) == (a == b or (a.size > 4 and b.size > 4))
    }
  }
}

test "adding a sound to a mask adds it to each rhythm" (rhythms: List<List<Beat>>, last: Kind) {
  var before = no_rhythms, after = no_rhythms
  for beats in rhythms {
    before = before.union(mask(beats))
    after = after.union(mask(beats + [last].filter_map(kind => kind.beat)))
  }

  expect before.followed_by(last) == after
}
