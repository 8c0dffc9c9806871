// Finds what a withdrawal would free, without making it.
//
// That depends on which leaves and paths it joins, and putting the book back wouldn't part them
// again. So a withdrawal that might join some is tried on an *excerpt*: a copy of just the blocks
// that it can reach.

part of tree

// No withdrawal leaves more bytes in use than this. It can add some, since what it joins may be
// rounded up to a larger size class, but by less than a sixteenth.
pub fn Tree.most_used_after_removal(self) -> Int { @used_size() + @used_size() / 16 }

// The bytes that would be in use after withdrawing a mark.
pub simd fn Tree.used_size_without(self, mark: [u8]) -> Int {
  // Most withdrawals just shrink a leaf, and need no trial.
  if @descend(mark).ending is :leaf(found, turn) {
    view = found.view(@leaves)
    slot = view.find(mark, turn.depth, tag_of(hash_of(mark))) else return @used_size()
    size = view.size_without(slot)
    if view.count > 1 and not @needs_tidying(turn, size) {
      return @used_size() - block_size(view.size()) + block_size(size)
    }
  }

  var excerpt = @excerpt(mark) else return @used_size()
  elsewhere = @used_size() - excerpt.used_size()
  _ = excerpt.take_out(mark)
  elsewhere + excerpt.used_size()
}

// Copies the way to a book, and the branches beside it that could be joined once it has left.
// Returns none if no book has the mark.
fn Tree.excerpt(self, mark: [u8]) -> Tree? {
  if @get(mark) is none { return none }

  var excerpt = Tree { nodes: Arena.new(), leaves: Arena.new(), size: @size, version: @version }
  var node = Node.of(@nodes.link_at(root_link)), link: Size = root_link, depth: Size = 0
  excerpt.copy_child(self, node.link(), link)
  loop {
    copied = Node.of(excerpt.nodes.link_at(link))
    depth += node.path(@nodes).size
    if depth == mark.size {
      // A node that loses its own book can merge with an only child.
      if node.count(@nodes) == 1 {
        excerpt.copy_child(self, node.child(@nodes, 0), copied.link_at(excerpt.nodes, 0))
      }

      return excerpt
    }

    slot = node.slot_for(@nodes, mark[depth])
    for near in @furthest_joined(node, slot, -1)..=@furthest_joined(node, slot, 1) {
      excerpt.copy_child(self, node.child(@nodes, near), copied.link_at(excerpt.nodes, near))
    }

    if node.leads_to_leaf(@nodes, slot) { return excerpt }
    (node, link) = (Node.of(node.child(@nodes, slot)), copied.link_at(excerpt.nodes, slot))
  }
}

// The furthest slot, in steps of -1 or 1, that could be joined to this one once a book has left it.
// Leaves are joined while they have room. A node is only reached if the book was the slot's last.
fn Tree.furthest_joined(self, node: Node, slot: Size, step: Int) -> Size {
  var furthest = slot, count = @count_under(node.child(@nodes, slot)) - 1, tails = 0
  while is_roomy(count, tails) and 0 <= furthest + step < node.count(@nodes) {
    next = node.child(@nodes, furthest + step)
    if count > 0 and not is_leaf(next) { break }
    furthest += step
    count += @count_under(next)
    if is_leaf(next) { tails += Leaf.of(next).view(@leaves).tails() }
  }

  furthest
}

// Copies one of the source's leaves or nodes, and stores the link to it at `link`. A node keeps an
// only leaf, which it could be replaced with. Its other branches are cut off.
fn Tree.copy_child(edit self, source: Tree, child: Link, link: Size) {
  if is_leaf(child) {
    @nodes.set_link(link, Leaf.of(child).copy_to(source.leaves, edit @leaves).link())
    return
  }

  copied = Node.of(child).copy_to(source.nodes, edit @nodes)
  @nodes.set_link(link, copied.link())
  if copied.count(@nodes) == 1 and copied.leads_to_leaf(@nodes, 0) {
    only = Leaf.of(copied.child(@nodes, 0)).copy_to(source.leaves, edit @leaves)
    copied.set_child(edit @nodes, 0, only.link())
  } else {
    for slot in 0..copied.count(@nodes) { copied.set_child(edit @nodes, slot, cut_off) }
  }
}

// This link isn't to a leaf, so nothing is joined to it.
const cut_off: Link = 0
