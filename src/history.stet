// The kinds of the three sounds above a node of the tree, which choose the code for its symbol. The
// root, and whatever is above it, counts as a consonant.
import ./packed/codes { Context }
import ./sound { Kind }

// Each kind is a digit in base 4, and a consonant is 0. The parent's is the lowest. It's one number
// so that it can index a table, and can be stepped from node to node without looking up all three.
pub data History { number: Number }

type Number = Int where 0 <= it < count

pub const length = 3

const base = 4
pub const count = base * base * base

pub inline fn of(parent: Kind, grandparent: Kind, farthest: Kind) -> History {
  History { number: Int(parent) + base * Int(grandparent) + base * base * Int(farthest) }
}

pub const above_root = of(:consonant, :consonant, :consonant)

pub inline fn History.parent(self) -> Kind { Kind.all[@number % base] }

// Goes up to the parent, which sees one sound farther.
pub inline fn History.up(self, farthest: Kind) -> History {
  History { number: @number / base + base * base * Int(farthest) }
}

// Goes down to a child of a node that has this kind.
pub inline fn History.down(self, own: Kind) -> History {
  History { number: @number % (base * base) * base + Int(own) }
}

// A node's code is chosen by the nearest vowel in its history, how far off that is, and whether the
// node has a sibling before it.
pub inline fn History.context(self, is_later: Bool) -> Context {
  Int(first_child_contexts[@number]) + Int(is_later)
}

const first_child_contexts = List.filled_by(count, number => {
  kinds = [number % base, number / base % base, number / (base * base)]
  distance = kinds.find_where(kind => kind != Int(Kind.consonant)) else return u8(0)
  u8(2 * (3 * distance + kinds[distance]))
})

test "a step up or down gives that node's history" (a: Kind, b: Kind, c: Kind, d: Kind) {
  expect of(a, b, c).parent() == a
  expect of(a, b, c).up(d) == of(b, c, d) and of(b, c, d).down(a) == of(a, b, c)
}
