// Builds a tree from marks in rising order, from the leaves up.
//
// The latest marks wait in a pile. When they're too many for a leaf, those before the last group
// become one, and if they're all one group, a node is opened above them. Only the nodes on the way
// to the latest mark can still get branches. The others are finished, so each node and leaf is
// written once, at its final size, and nothing is searched for or freed.

import ./arena { Arena, Link, block_size }
import ./leaf { leaf_size, max_count, max_tails, tag_of }
import ./node { Branch, Node, node_size }
import ./pile { Pile }
import ./tree { Tree }

// Leaves get this full where there's a choice, so that the first arrivals don't split them all.
const usual_count = max_count * 7 / 8
const usual_tails = max_tails * 7 / 8

// An unfinished node. Its path ends `depth` bytes into the latest mark, and its finished children
// are the builder's branches from `first_branch` on. The open nodes above it take `size_above`.
data OpenNode {
  depth: Size,
  location: u32? = none,
  first_branch: Size,
  size_above: Size,
  books_before: Size,
}

pub type Builder {
  nodes: Arena = Arena.new(),
  leaves: Arena = Arena.new(),
  pub readonly size: Size = 0,
  pub readonly latest: List<u8> = [],
  // The lowest open node, whose depth is the pile's, and the others from the root down.
  lowest: OpenNode = OpenNode { depth: 0, first_branch: 0, size_above: 0, books_before: 0 },
  higher: List<OpenNode> = [],
  branches: List<Branch> = [],
  pile: Pile = Pile.new(),
  last_group: Size = 0,  // Where the pile's last group starts.
}

pub fn Builder.new() -> Builder { Builder {} }

// The bytes that the tree would use if it were finished now, with its root.
pub fn Builder.used_size(self) -> Int {
  piled = if @pile.count() > 0 { block_size(leaf_size(@pile.count(), @pile.tails())) } else { 0 }
  @nodes.used_size() + @leaves.used_size() + piled + @open_size()
}

// The bytes that the open nodes would take, if the pile became one more branch of the lowest.
inline fn Builder.open_size(self) -> Size {
  path_size = @lowest.depth - (@higher.last()?.depth else 0)
  count = @branches.size - @lowest.first_branch + Int(@pile.count() > 0)
  @lowest.size_above + block_size(node_size(path_size, @lowest.location is not none, count))
}

// Adds a mark that comes after the latest, and has exactly `shared` bytes in common with it.
pub inline fn Builder.add(edit self, mark: [u8], shared: Size, location: u32) {
  proved require shared == @latest.common_prefix(mark).size
  proved require @size == 0 or @latest[..] < mark

  if shared < @lowest.depth { @close_below(shared) }
  @latest.clear()
  @latest.extend(mark)
  @size += 1
  if mark.is_empty() {
    @lowest.location = location
    return
  }

  if shared == @lowest.depth { @last_group = @pile.count() }
  @pile.push(mark, shared, tag_of(mark), location)
  if @pile.exceeds(usual_count, usual_tails) { @relieve_pile() }
}

// Takes marks off the pile until the rest fit in a leaf. All but the last already did.
fn Builder.relieve_pile(edit self) {
  loop {
    if @last_group > 0 {
      @branches.push(@pile.store(edit @leaves, @last_group))
      @last_group = 0
    }

    if not @pile.exceeds(max_count, max_tails) { return }

    (depth, size_above) = (@pile.common_size(), @open_size())
    books_before = @size - @pile.count()
    location = @pile.lower(depth)
    @higher.push(@lowest)
    @lowest = OpenNode { depth, location, first_branch: @branches.size, size_above, books_before }
    @last_group = @pile.cut_near(@pile.count()) else 0
  }
}

pub fn Builder.finish(take self) -> Tree {
  claim result.size == old @size

  var builder = take self

  // A root that would only lead to another node is left out.
  var depth: Size = 0
  if builder.higher.first() is some(root) and root.location is none {
    next = builder.higher.get(1) else builder.lowest
    if next.first_branch == 0 { depth = next.depth }
  }

  builder.close_below(depth)
  root = builder.write_lowest(0)
  Tree.of(take builder.nodes, take builder.leaves, root, builder.size)
}

// Empties the pile. Then finishes the nodes that reach past `depth`, and makes each a branch of the
// one above it.
fn Builder.close_below(edit self, depth: Size) {
  if @pile.count() > 0 { @branches.push(@pile.store(edit @leaves, @pile.count())) }
  while @lowest.depth > depth {
    // If the next mark leaves partway along this node's path, a new parent goes there.
    var parent = OpenNode { ..@lowest, depth, location: none }
    if @higher[@higher.size - 1].depth >= depth { parent = @higher.remove(@higher.size - 1) }

    child = @write_lowest(parent.depth)
    @branches.push(Branch { key: @latest[parent.depth], child })
    @lowest = parent
  }
}

// Stores the lowest node, with a path from `start` in the latest mark, and uses up its branches.
fn Builder.write_lowest(edit self, start: Size) -> Link {
  path = @latest[start..@lowest.depth]
  (total, branches) = (@size - @lowest.books_before, @branches[@lowest.first_branch..])
  written = Node.store(edit @nodes, path, @lowest.location, total, branches)
  @branches.truncate(@lowest.first_branch)
  written.link()
}
