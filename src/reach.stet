// Finds the blocks that a step has lost, without searching the whole heap.
//
// A root is a block that a variable or an unfinished expression points to. Each block has a rank,
// and between steps, every block that isn't lost is a root or is pointed to by one of lower rank.
// Following those pointers back has to end at a root, so a block that loses a pointer is safe as
// soon as one of lower rank is seen to point to it. That usually takes one look.
import ./machine { Step }
import ./objects { ObjectId, Objects }

type Node {
  rank: Int,
  root_bytes: Int = 0,  // Pointers are counted by their bytes, as the journal does.
  referrers: Map<ObjectId, Int> = Map(),  // Only blocks are listed here.
  targets: Set<ObjectId> = Set(),
  is_lost: Bool = false,
}

// A block that a search has come to, and the index of the visit that it points to.
type Visit { block: ObjectId, distance: Int, toward: Int }

pub type Reach {
  blocks: Map<ObjectId, Node> = Map(),  // Those that are alive.
  held: Set<ObjectId> = Set(),
  pub readonly visit_count: Int = 0,
}

pub fn Reach.new() -> Reach { Reach {} }

// Follows a step, and returns the blocks that it lost, oldest first.
pub fn Reach.update(edit self, objects: Objects, step: Step) -> List<ObjectId> {
  was_held = replace(edit @held, Set.of(step.held))
  var suspects = was_held.difference(@held).keys()
  for event in step.events {
    match event {
      :born(id) => if objects.get(id).role is :block(number) {
        @blocks[id] = Node { rank: number }
        suspects.push(id)
      }
      :died(id) => if @blocks.swap_remove(id) is some(node) {
        for referrer, _ in node.referrers {
          if edit @blocks.get(referrer) is some(holder) { _ = holder.targets.swap_remove(id) }
        }
      }
      :linked(holder, target, bytes) => if @blocks.has(target) {
        @count_link(holder, target, bytes)
        if bytes < 0 { suspects.push(target) }
      }
      :wrote(_, _, _) => {}
    }
  }

  var lost = List<ObjectId>()
  while suspects.pop() is some(suspect) {
    if @blocks.get(suspect)?.is_lost != false { continue }
    for id in @search_back(suspect) {
      @blocks[id].is_lost = true
      lost.push(id)
      for target in @blocks[id].targets { suspects.push(target) }
    }
  }

  lost.sort()
  lost
}

fn Reach.count_link(edit self, holder: ObjectId, target: ObjectId, bytes: Int) {
  if not @blocks.has(holder) {
    @blocks[target].root_bytes += bytes
    return
  }

  total = (@blocks[target].referrers.get(holder) else 0) + bytes
  if total > 0 {
    @blocks[target].referrers[holder] = total
    @blocks[holder].targets.add(target)
  } else {
    _ = @blocks[target].referrers.swap_remove(holder)
    _ = @blocks[holder].targets.swap_remove(target)
  }
}

// Follows pointers backward from a block, nearest first, to find what keeps it reachable. If
// nothing does, this returns the block and all that point to it, which are lost too.
fn Reach.search_back(edit self, suspect: ObjectId) -> List<ObjectId> {
  rank = @blocks[suspect].rank
  var visits: List<Visit> = [Visit { block: suspect, distance: 0, toward: 0 }]
  var seen = Set.of([suspect]), next = 0
  while next < visits.size {
    Visit { block, distance, .. } = visits[next]
    @visit_count += 1
    node = @blocks[block]
    is_root = node.root_bytes > 0 or @held.has(block)
    if is_root or (distance > 0 and node.rank <= rank - distance) {
      @lower_ranks(visits, next, rank)
      return []
    }

    for referrer, _ in node.referrers {
      if seen.has(referrer) or @blocks[referrer].is_lost { continue }
      seen.add(referrer)
      visits.push(Visit { block: referrer, distance: distance + 1, toward: next })
    }

    next += 1
  }

  visits.map(visit => visit.block)
}

// Makes the ranks rise along the path from a visit to the suspect. Lowering a block's rank can't
// harm the blocks that rely on it.
fn Reach.lower_ranks(edit self, visits: [Visit], from: Int, suspect_rank: Int) {
  var at = from
  while at > 0 {
    edit node = @blocks[visits[at].block]
    node.rank = min(node.rank, suspect_rank - visits[at].distance)
    at = visits[at].toward
  }
}
