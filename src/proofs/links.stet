// Why the links lead back to the starts, so that a sequence that's read off them works.

part of search

spec fn Tree.depth(self, at: Int) -> Int {
  if 0 <= at < @depths.size { @depths[at] } else { -1 }
}

// Each link's input takes an earlier set to its own, which is one deeper.
spec fn Tree.is_linked(self, machine: Machine) -> Bool {
  @sets.size == @links.size + 1
    and @depths.size == @sets.size
    and @depth(0) == 0
    and (every at, depth in @depths { depth <= at })
    and every at, link in @links {
      link.from <= at
        and @depth(at + 1) == @depth(link.from) + 1
        and machine.takes(@set(link.from), link.input, @set(at + 1))
    }
}

spec fn Tree.reaches(self, depth: Int) -> Bool {
  every leaf in @frontier { @depth(leaf.at) == depth }
}

spec fn Tree.is_one_deeper_than(self, before: Tree) -> Bool {
  before.depths.is_prefix_of(@depths) and every leaf in @frontier {
    any parent in before.frontier { @depth(leaf.at) == before.depth(parent.at) + 1 }
  }
}
