// Walks a tree in order, in either direction, and spells out each mark as it goes.
//
// A walker holds places in the arena. Once a node has moved, it has to be placed again by `seek`
// or `rewind` before its next step.

import ./arena { Arena, Link }
import ./node { Node }
import ./tree { root_link }

pub table Direction | step: Int {
  forward           | 1
  backward          | -1
}

// Within a node, its own location comes first, and then its branches, from position 0.
const before_all = -2
const own_location = -1

// A node on the way down, and the position in it that the walk has reached.
data Frame { node: Node, position: Int, mark_size: Size }

pub type Walker { frames: List<Frame>, pub readonly mark: List<u8> }

pub fn Walker.new() -> Walker { Walker { frames: [], mark: [] } }

// Places the walker so that its next step in `direction` starts from that end of the tree.
pub fn Walker.rewind(edit self, arena: Arena, direction: Direction) {
  @frames.clear()
  @mark.clear()
  @enter(arena, arena.link_at(root_link), direction)
}

// Places the walker so that its next step in `direction` finds the nearest mark beyond `target`.
// If `inclusive` is true, that can be the target itself.
pub fn Walker.seek(edit self, arena: Arena, target: [u8], direction: Direction, inclusive: Bool) {
  @rewind(arena, direction)
  while edit @frames.last() is some(frame) {
    node = frame.node
    path = node.path(arena)
    rest = target[frame.mark_size - path.size..]
    if not rest.starts_with(path) {
      // Every mark under this node is on the same side of the target.
      frame.position = if rest < path { before_all } else { node.count(arena) }
      return
    }

    if rest.size == path.size {
      frame.position = if inclusive { own_location - direction.step } else { own_location }
      return
    }

    if node.is_tip(arena) {
      frame.position = 0
      return
    }

    slot = node.slot_for(arena, rest[path.size])
    frame.position = slot
    @enter(arena, node.child(arena, slot), direction)
  }
}

// Moves to the next mark in `direction` and returns its location. After it has returned none, the
// walker has to be placed again.
pub fn Walker.step(edit self, arena: Arena, direction: Direction) -> u32? {
  while edit @frames.last() is some(frame) {
    frame.position += direction.step
    if frame.position == own_location {
      location = frame.node.location(arena) else continue
      @mark.truncate(frame.mark_size)
      return location
    }

    if not 0 <= frame.position < frame.node.count(arena) {
      _ = @frames.pop()
      continue
    }

    child = frame.node.child(arena, frame.position)
    @mark.truncate(frame.mark_size)
    @enter(arena, child, direction)
  }

  none
}

fn Walker.enter(edit self, arena: Arena, link: Link, direction: Direction) {
  node = Node.of(link)
  @mark.extend(node.path(arena))
  position = if direction == :forward { before_all } else { node.count(arena) }
  @frames.push(Frame { node, position, mark_size: @mark.size })
}
