import ./alphabet
import ./rhythm
import ./sound { Kind }

fn sounds_of(written: Str) -> List<Sound> { alphabet.of(written.words().list()).sounds }

// Tries every set of bends.
fn all_ways(sounds: [Sound], style: Style) -> List<List<Sound>> {
  var ways: List<List<Sound>> = [[]]
  for sound in sounds {
    choices = Set.of([sound, bent(sound)]).keys()
    ways = ways.flat_map(way => choices.map(choice => way + [choice]))
  }

  ways.filter(way => bends(sounds, way, style) is not none)
}

fn beats_when_sung(written: Str) -> Text {
  all_ways(sounds_of(written), :sung).map(way => rhythm.show(way)).join(" ")
}

test beats_when_sung {
  "EH1 N ER0 JH IY0"      => "/xx /x/"
  "HH AE1 P IY0"          => "/x"
  "T AH0 M EY1 T OW2"     => "x// x/x"
  "OW2 V ER0 N AY2 T"     => "/x/ /xx xx/ xxx"
  "AE1 L IH2 G ER0"       => "//x /xx"  // The vowel before has to be marked 0, and not just weak.
  "AE1 K Y ER0 AH0 S IY0" => "/xxx /xx/"
  "IH0 N T AH0 Z"         => "xx x/"
  "DH AH0"                => "x"
}

test "a way has the same sounds" {
  [t, d, ow] = sounds_of("T D OW2")[..] else panic("there are three")
  expect bends([t, ow], [t, ow], :sung) == 0 and bends([t, ow], [t, bent(ow)], :sung) == 1
  expect bends([t, ow], [d, ow], :sung) is none and bends([t, ow], [t], :sung) is none
}

test "a spoken word bends nothing" {
  sounds = sounds_of("OW2 V ER0 IY0")
  expect all_ways(sounds, :spoken) == [sounds]
}

test "each tail of any way is found once" (kinds: List<Kind>, style: Style) {
  sounds = kinds.first_items(8).map(kind => Sound { name: 0, kind })
  ways = all_ways(sounds, style)
  starts = tail_starts(sounds, style)
  expect starts.reversed() == Set.of(ways.filter_map(way => rhyme.tail_start(way))).keys().sorted()
  for start in starts {
    way = with_tail_at(sounds, start)
    expect ways.has(way) and rhyme.tail_start(way) == start
  }
}
