// What a walk of the tree reports about each node. A node comes before the nodes beneath it, and
// children come in falling order of their labels.
import ./rhythm { Mask }

pub data Branch {
  depth: Size,
  label: Size,  // The root's means nothing.
  // An entry is one way to say one word. These are the ones that are complete at this node.
  first_entry: Size,
  entry_count: Size,
  entries_end: Size,  // No entry from this one on is beneath it.
  // The rhythms that may come before this node's ending. For a small branch, that's all of them.
  rhythms: Mask,
}
