// Removing a stretch of neighboring books at once.
//
// A branch that's wholly inside the stretch is freed without reading its marks. Only the nodes and
// leaves on the way to its two edges are edited.

part of tree

// Some of the books of a node or a leaf, which numbers its own from 0. `end` isn't included.
data Stretch { first: Size, end: Size }

fn Stretch.size(self) -> Size { @end - @first }

// The part that's among the `count` books from `start` on, numbered from there.
fn Stretch.within(self, start: Size, count: Size) -> Stretch {
  Stretch { first: (@first - start).clamp(0, count), end: (@end - start).clamp(0, count) }
}

// The node at this slot has yet to lose some of its books, but not all.
data Edge { slot: Size, stretch: Stretch }

// Removes `count` books, from the position `first` on.
pub fn Tree.remove_stretch(edit self, first: Size, count: Size) {
  require count > 0, first + count <= @size
  claim @size == old @size - count, @version.changes > old @version.changes, @is_dense()

  @cut_out(Stretch { first, end: first + count })
  @size -= count

  // Whatever has become too small is on the way to one of the two books beside the gap. Their marks
  // can be of any length, so one is only spelled if there's something to tidy.
  for position in max(first - 1, 0)..min(first + 1, @size) {
    if @is_untidy_at(position) { @tidy(@book_at(position).0) }
  }

  @finish_change(:removed_stretch, concat([u64(first).le_bytes(), u64(count).le_bytes()]))
}

// Whether `tidy` would change anything for the book at a position. It goes down by the totals to
// the node where `tidy` would start, and so needs no mark.
fn Tree.is_untidy_at(self, position: Size) -> Bool {
  claim never allocates

  var node = @root(), left = position, leaf_slot: Size? = none
  while left > 0 or not node.has_location(@nodes) {
    (slot, within) = @branch_at(node, left)
    if node.leads_to_leaf(@nodes, slot) {
      leaf_slot = slot
      break
    }

    (node, left) = (Node.of(node.child(@nodes, slot)), within)
  }

  @next_tidying(@outline(node, leaf_slot), node == @root()) is not none
}

// Writes each node that loses some of its books again, from the root down.
fn Tree.cut_out(edit self, whole: Stretch) {
  var pending: List<(Site, Stretch)> = [(root_site, whole)]
  while pending.pop() is some((site, stretch)) {
    var draft = Draft.open(edit @nodes, @node_at(site))
    var edges = @trim(edit draft, stretch)

    // A node that's left with one child merges with it, and so has to lose its books too.
    while draft.is_chain() and edges is [only] {
      draft.collapse(edit @nodes)
      edges = @trim(edit draft, only.stretch)
    }

    // Only the root can be left with no books.
    draft.total -= stretch.size()
    if draft.total == 0 { draft.path.clear() }
    @write_draft(site, draft)

    written = @node_at(site)
    for edge in edges {
      pending.push((written.site_of(@nodes, edge.slot), edge.stretch))
    }
  }
}

// Takes a stretch out of a draft and its leaves. Returns what's left to do in the nodes below.
fn Tree.trim(edit self, edit draft: Draft, stretch: Stretch) -> List<Edge> {
  var passed: Size = Int(draft.location is not none), edges = List<Edge>()
  if stretch.first == 0 { draft.location = none }
  for branch in replace(edit draft.branches, []) {
    count = @count_under(branch.child)
    leaving = stretch.within(passed, count)
    passed += count
    if leaving.size() == count {
      @free_all(branch.child)
      continue
    }

    if is_leaf(branch.child) {
      for slot in reverse leaving.first..leaving.end {
        Leaf.of(branch.child).remove(edit @leaves, slot)
      }
    } else if leaving.size() > 0 {
      edges.push(Edge { slot: draft.branches.size, stretch: leaving })
    }

    draft.branches.push(branch)
  }

  edges
}

// Frees a leaf, or a node and all that's below it.
fn Tree.free_all(edit self, top: Link) {
  var pending: List<Link> = [top]
  while pending.pop() is some(child) {
    if is_leaf(child) {
      Leaf.of(child).free(edit @leaves)
    } else {
      node = Node.of(child)
      for slot in 0..node.count(@nodes) { pending.push(node.child(@nodes, slot)) }
      node.free(edit @nodes)
    }
  }
}
