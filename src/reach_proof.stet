// What it means for a block to be reachable, and why ranks and keepers are enough to tell.
part of reach

spec fn Graph.is_root(self, id: ObjectId) -> Bool {
  @blocks.get(id) is some(node) and (node.root_bytes > 0 or @held.has(id))
}

spec fn Graph.is_lost(self, id: ObjectId) -> Bool { @blocks.get(id) is some(node) and node.is_lost }

spec fn Graph.points_to(self, holder: ObjectId, target: ObjectId) -> Bool {
  @blocks.get(target) is some(node) and node.referrers.has(holder)
}

spec fn Graph.lists(self, holder: ObjectId, target: ObjectId) -> Bool {
  @blocks.get(holder) is some(node) and node.targets.has(target)
}

// Each pointer is listed at both of its ends, and only lost blocks point to a lost one.
spec fn Graph.is_consistent(self) -> Bool {
  (every id: ObjectId { not (@is_lost(id) and @is_root(id)) }) and every holder: ObjectId {
    every target: ObjectId {
      if @points_to(holder, target) {
        @lists(holder, target) and (@is_lost(holder) or not @is_lost(target))
      }
    }
  }
}

spec fn Graph.keeps_all_but(self, suspects: [ObjectId]) -> Bool {
  every id: ObjectId {
    if @blocks.has(id) { @is_lost(id) or @is_kept(id) or suspects.has(id) }
  }
}

// The blocks and pointers are the same, though ranks, keepers and losses may not be.
spec fn Graph.has_pointers_of(self, other: Graph) -> Bool {
  identical(@held, other.held) and every id: ObjectId {
    match (@blocks.get(id), other.blocks.get(id)) {
      (some(a), some(b)) => a.root_bytes == b.root_bytes
        and identical(a.referrers, b.referrers)
        and identical(a.targets, b.targets)
      (none, none) => true
      else => false
    }
  }
}

// Each living block has the pointers to it that it had, if any, except that the target has `bytes`
// more from the holder. A holder that isn't a block makes its target a root.
spec fn Graph.has_counts_of(
  self,
  earlier: Graph,
  holder: ObjectId?,
  target: ObjectId?,
  bytes: Int,
) -> Bool {
  is_from_block = holder is some(block) and earlier.blocks.has(block)
  every id: ObjectId {
    added = if target == id { bytes } else { 0 }
    if @blocks.has(id) {
      @root_bytes(id) == earlier.root_bytes(id) + (if is_from_block { 0 } else { added })
        and every from: ObjectId {
          more = if is_from_block and holder == from { added } else { 0 }
          @link_bytes(from, id) == max(earlier.link_bytes(from, id) + more, 0)
        }
    }
  }
}

spec fn Graph.root_bytes(self, id: ObjectId) -> Int { @blocks.get(id)?.root_bytes else 0 }

spec fn Graph.link_bytes(self, holder: ObjectId, target: ObjectId) -> Int {
  node = @blocks.get(target) else return 0
  node.referrers.get(holder) else 0
}

spec fn Graph.has_losses_of(self, other: Graph) -> Bool {
  every id: ObjectId { @is_lost(id) == other.is_lost(id) }
}

// A chain of pointers, from a root through each of these blocks in turn.
spec data Path { blocks: List<ObjectId> }

spec fn Graph.leads_to(self, path: Path, id: ObjectId) -> Bool {
  path.blocks.last() == id
    and @is_root(path.blocks[0])
    and every at in 1..path.blocks.size { @points_to(path.blocks[at - 1], path.blocks[at]) }
}

pub spec fn Reach.is_lost(self, id: ObjectId) -> Bool { @graph.is_lost(id) }

// Between steps, a living block is lost exactly when no chain of pointers leads to it from a root.
pub proof fn lost_exactly_when_unreachable(reach: Reach, id: ObjectId) {
  require reach.graph.blocks.has(id)
  claim reach.is_lost(id) == not any path: Path { reach.graph.leads_to(path, id) }

  if reach.is_lost(id) {
    prove every path: Path { not reach.graph.leads_to(path, id) } by {
      if reach.graph.leads_to(path, id) { is_safe_along(reach, path, id, path.blocks.size - 1) }
    }
  } else {
    prove reach.graph.leads_to(path_of_keepers(reach, id), id)
  }
}

proof fn is_safe_along(reach: Reach, path: Path, id: ObjectId, at: Int) {
  require reach.graph.leads_to(path, id), 0 <= at < path.blocks.size
  claim not reach.is_lost(path.blocks[at])

  if at > 0 { is_safe_along(reach, path, id, at - 1) }
}

spec fn path_of_keepers(reach: Reach, id: ObjectId) -> Path {
  require reach.graph.blocks.has(id), not reach.is_lost(id)
  decreases reach.graph.blocks[id].rank - Int.min_value()
  claim reach.graph.leads_to(result, id)

  if not reach.graph.is_root(id) and reach.graph.blocks[id].keeper is some(keeper) {
    Path { blocks: path_of_keepers(reach, keeper).blocks + [id] }
  } else {
    Path { blocks: [id] }
  }
}

// None of these is a root, and no other block points to one of them, unless it's lost already.
spec fn Graph.are_stranded(self, ids: [ObjectId]) -> Bool {
  every id in ids {
    @blocks.has(id) and not @is_lost(id) and not @is_root(id) and every holder: ObjectId {
      if @points_to(holder, id) { @is_lost(holder) or ids.has(holder) }
    }
  }
}

// Each visit is to another block that isn't lost, and that points to an earlier visit's.
spec fn Graph.is_search(self, visits: [Visit], suspect: ObjectId) -> Bool {
  visits.size > 0
    and visits[0].block == suspect
    and visits[0].distance == 0
    and (every visit in visits { @blocks.has(visit.block) and not @is_lost(visit.block) })
    and (every j in 0..visits.size {
      every i in 0..j { visits[i].block != visits[j].block }
    })
    and every at in 1..visits.size {
      0 <= visits[at].toward < at
        and visits[at].distance == visits[visits[at].toward].distance + 1
        and @points_to(visits[at].block, visits[visits[at].toward].block)
    }
}

spec fn Graph.has_seen_referrers(self, id: ObjectId, seen: Set<ObjectId>) -> Bool {
  every holder: ObjectId {
    if @points_to(holder, id) { @is_lost(holder) or seen.has(holder) }
  }
}

spec fn has_blocks_of(seen: Set<ObjectId>, visits: [Visit]) -> Bool {
  (every visit in visits { seen.has(visit.block) }) and every id in seen {
    any visit in visits { visit.block == id }
  }
}
