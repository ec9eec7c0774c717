// The failure of every reader of a packed index, when what it finds can't have been written.
pub data Damaged {}

pub Damaged is Shown {
  fn text(self) -> Text { "the index is damaged, so pack the dictionary again" }
}
