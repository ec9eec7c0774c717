// Why the builder's totals never lose a rhythm.
part of tree

spec fn kind_at(at: Int, labels: [Label], kinds: [Kind]) -> Kind {
  label = labels.get(root_labels + at) else return :consonant
  kinds.get(label) else :consonant
}

spec fn history_above(at: Int, labels: [Label], kinds: [Kind]) -> History {
  history.of(
    kind_at(at - 1, labels, kinds),
    kind_at(at - 2, labels, kinds),
    kind_at(at - 3, labels, kinds),
  )
}

spec fn is_noted(each: Added, written: [Totals]) -> Bool {
  written.get(each.depth) is some(totals) and totals.rhythms.has(each.beats)
}

spec fn Builder.has_every_rhythm(self) -> Bool {
  every each in @added { each.depth <= @last_shared and is_noted(each, @written) }
}

proof fn union_has_both(a: Mask, b: Mask) {
  claim every each: Added {
    a.union(b).has(each.beats) == (a.has(each.beats) or b.has(each.beats))
  }
}

proof fn one_rises(each: Added, depth: Int, rhythms: Mask, labels: [Label], kinds: [Kind]) {
  require depth < each.depth, rhythms.has(each.raised(depth + 1, labels, kinds).beats)

  claim rhythms.followed_by(kind_at(depth, labels, kinds))
    .has(each.raised(depth, labels, kinds).beats)

  kind = kind_at(depth, labels, kinds)
  beats = each.raised(depth + 1, labels, kinds).beats.first_items(5)
  longer = if kind.beat is some(beat) { beats + [beat] } else { beats }
  rhythm.sound_keeps_rhythms(rhythms, beats, kind, longer)
}

proof fn mask_rises(added: [Added], depth: Int, rhythms: Mask, labels: [Label], kinds: [Kind]) {
  claim every each in added {
    if depth < each.depth and rhythms.has(each.raised(depth + 1, labels, kinds).beats) {
      rhythms.followed_by(kind_at(depth, labels, kinds))
        .has(each.raised(depth, labels, kinds).beats)
    }
  } by {
    one_rises(each, depth, rhythms, labels, kinds)
  }
}

proof fn position_rises(
  each: Added,
  depth: Int,
  bit: rhythm.Position,
  labels: [Label],
  kinds: [Kind],
) {
  require depth < each.depth, rhythm.mask_at(bit).has(each.raised(depth + 1, labels, kinds).beats)

  claim rhythm.mask_at(rhythm.position_after(bit, kind_at(depth, labels, kinds)))
    .has(each.raised(depth, labels, kinds).beats)

  rhythm.one_rhythm_moves_as_a_set_does(bit, kind_at(depth, labels, kinds))
  one_rises(each, depth, rhythm.mask_at(bit), labels, kinds)
}
