// Finds the blocks that a step has lost, without searching the whole heap.
//
// A root is a block that a variable or an unfinished expression points to. Each block has a rank,
// and between steps, every block that isn't lost is a root or is pointed to by its keeper, which
// has a lower rank. Following keepers has to end at a root, so a block that loses a pointer is safe
// if it still has its keeper, or as soon as it finds another. That usually takes one look.
import ./machine { Step }
import ./objects { ObjectId, Objects }

type Node {
  rank: Int,
  keeper: ObjectId? = none,
  root_bytes: Int = 0,  // Pointers are counted by their bytes, as the journal does.
  referrers: Map<ObjectId, Int> = Map(),  // Only blocks are listed here.
  targets: Set<ObjectId> = Set(),
  is_lost: Bool = false,
}

// A block that a search has come to, and the index of the visit that it points to.
type Visit { block: ObjectId, distance: Int, toward: Int }

pub type Reach {
  blocks: Map<ObjectId, Node> = Map(),  // Those that are alive.
  held: Set<ObjectId> = Set(),
  pub readonly visit_count: Int = 0,  // How many times a search has looked at a block.
}

pub fn Reach.new() -> Reach { Reach {} }

// Follows a step, and returns the blocks that it lost, oldest first.
pub fn Reach.update(edit self, objects: Objects, step: Step) -> List<ObjectId> {
  was_held = replace(edit @held, Set.of(step.held))
  var suspects = was_held.difference(@held).keys()
  for event in step.events {
    match event {
      :born(id) => if objects.get(id).role is :block(number) {
        @blocks[id] = Node { rank: number }
        suspects.push(id)
      }
      :died(id) => if @blocks.swap_remove(id) is some(node) {
        for referrer, _ in node.referrers {
          if edit @blocks.get(referrer) is some(holder) { _ = holder.targets.swap_remove(id) }
        }
      }
      :linked(holder, target, bytes) => if @blocks.has(target) {
        @count_link(holder, target, bytes)
        if bytes < 0 { suspects.push(target) }
      }
      :wrote(_, _, _) => {}
    }
  }

  var lost = List<ObjectId>()
  while suspects.pop() is some(suspect) {
    if @blocks.get(suspect)?.is_lost != false { continue }
    for id in @search_back(suspect) {
      @blocks[id].is_lost = true
      lost.push(id)
      for target in @blocks[id].targets { suspects.push(target) }
    }
  }

  lost.sort()
  lost
}

fn Reach.count_link(edit self, holder: ObjectId, target: ObjectId, bytes: Int) {
  if not @blocks.has(holder) {
    @blocks[target].root_bytes += bytes
    return
  }

  total = (@blocks[target].referrers.get(holder) else 0) + bytes
  if total > 0 {
    @blocks[target].referrers[holder] = total
    @blocks[holder].targets.add(target)
  } else {
    _ = @blocks[target].referrers.swap_remove(holder)
    _ = @blocks[holder].targets.swap_remove(target)
  }
}

fn Reach.is_root(self, id: ObjectId) -> Bool { @blocks[id].root_bytes > 0 or @held.has(id) }

fn Reach.has_keeper(self, id: ObjectId) -> Bool {
  node = @blocks[id]
  node.keeper is some(keeper)
    and node.referrers.has(keeper)
    and not @blocks[keeper].is_lost
    and @blocks[keeper].rank < node.rank
}

// Follows pointers backward from a block, nearest first, to find what keeps it reachable. If
// nothing does, this returns the block and all that point to it, which are lost too.
fn Reach.search_back(edit self, suspect: ObjectId) -> List<ObjectId> {
  @visit_count += 1
  if @is_root(suspect) or @has_keeper(suspect) { return [] }

  rank = @blocks[suspect].rank
  var visits: List<Visit> = [Visit { block: suspect, distance: 0, toward: 0 }]
  var seen = Set.of([suspect]), next = 0, is_safe = false
  while next < visits.size and not is_safe {
    distance = visits[next].distance + 1
    for referrer, _ in @blocks[visits[next].block].referrers {
      @visit_count += 1
      if seen.has(referrer) or @blocks[referrer].is_lost { continue }
      seen.add(referrer)
      visits.push(Visit { block: referrer, distance, toward: next })
      is_safe = @is_root(referrer) or @blocks[referrer].rank <= rank - distance
      if is_safe { break }
    }

    next += 1
  }

  if not is_safe { return seen.keys() }
  @appoint_keepers(visits, rank)
  []
}

// Makes each block on the path from the last visit to the suspect the keeper of the next, with
// ranks that rise along it. Lowering a block's rank can't harm the blocks that it keeps.
fn Reach.appoint_keepers(edit self, visits: [Visit], suspect_rank: Int) {
  var at = visits.size - 1
  edit first = @blocks[visits[at].block]
  first.rank = min(first.rank, suspect_rank - visits[at].distance)
  while at > 0 {
    keeper = visits[at].block
    at = visits[at].toward
    edit node = @blocks[visits[at].block]
    node.keeper = keeper
    node.rank = suspect_rank - visits[at].distance
  }
}
