// Builds a tree from marks in rising order, from the leaves up.
//
// Only the nodes on the way to the latest mark can still get branches. The others are finished, so
// each is written once, at its final size, and nothing is searched for or freed.

import ./arena { Arena, Link }
import ./node { Branch, Node }
import ./tree { Tree }
import ./version { Version }
import ./words { hash_of }

// An unfinished node. Its path ends `depth` bytes into the latest mark, and its finished children
// are the builder's branches from `first_branch` on.
data OpenNode { depth: Size, location: u32?, first_branch: Size }

pub type Builder {
  arena: Arena = Arena.new(),
  pub readonly size: Size = 0,
  pub readonly latest: List<u8> = [],
  version: Version = Version.initial(),
  open_nodes: List<OpenNode> = [],
  branches: List<Branch> = [],
}

pub fn Builder.new() -> Builder { Builder {} }

// The bytes in finished nodes, and in the paths of those that aren't.
pub fn Builder.used_size(self) -> Int { @arena.used_size() + @latest.size }

pub fn Builder.add(edit self, mark: [u8], location: u32) {
  proved require @size == 0 or @latest[..] < mark

  shared = @latest.common_prefix(mark).size
  @close_below(shared)
  @open_nodes.push(OpenNode { depth: mark.size, location, first_branch: @branches.size })
  @latest.truncate(shared)
  @latest.extend(mark[shared..])
  @size += 1
  @version.record(:loaded, hash_of(mark))
}

pub fn Builder.finish(take self) -> Tree {
  var builder = take self
  depth = builder.open_nodes.first()?.depth else return Tree.new()
  builder.close_below(depth)
  root = builder.write(builder.open_nodes[0], 0)
  Tree.of(take builder.arena, Arena.new(), root, builder.size, builder.version)
}

// Finishes the nodes that reach past `depth`, and makes each a branch of the one above it.
fn Builder.close_below(edit self, depth: Size) {
  while @open_nodes.last() is some(last) and last.depth > depth {
    closed = copy last
    _ = @open_nodes.pop()
    var fork = depth
    if @open_nodes.last() is some(parent) and parent.depth >= depth {
      fork = parent.depth
    } else {
      // The next mark leaves partway along this node's path, so a new parent goes there.
      @open_nodes.push(OpenNode { depth, location: none, first_branch: closed.first_branch })
    }

    child = @write(closed, fork)
    @branches.push(Branch { key: @latest[fork], child })
  }
}

// Stores a node whose path starts at `start` in the latest mark, and uses up its branches.
fn Builder.write(edit self, open: OpenNode, start: Size) -> Link {
  path = @latest[start..open.depth]
  written = Node.store(edit @arena, path, open.location, @branches[open.first_branch..])
  @branches.truncate(open.first_branch)
  written.link()
}
