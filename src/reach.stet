// Finds the blocks that a step has lost, without searching the whole heap.
//
// A root is a block that a variable or an unfinished expression points to. Each block has a rank,
// and between steps, every block that isn't lost is a root or is pointed to by its keeper, which
// has a lower rank. Following keepers has to end at a root, so a block that loses a pointer is safe
// if it still has its keeper, or as soon as it finds another. That usually takes one look.
part reach_proof

import ./machine { Step }
import ./memory { Event }
import ./objects { ObjectId, Objects }

type ByteCount = Int where it > 0

type Node {
  rank: Int,
  keeper: ObjectId? = none,
  root_bytes: Int = 0,  // Pointers are counted by their bytes, as the journal does.
  referrers: Map<ObjectId, ByteCount> = Map(),  // Only blocks are listed here.
  targets: Set<ObjectId> = Set(),
  is_lost: Bool = false,
}

// A block that a search has come to, and the index of the visit that it points to.
type Visit { block: ObjectId, distance: Int, toward: Int }

// The pointers to blocks, as the journal has told of them.
type Graph {
  blocks: Map<ObjectId, Node> = Map(),  // Those that are alive.
  held: Set<ObjectId> = Set(),
  visit_count: Int = 0,
}

pub type Reach { graph: Graph = Graph {} }
  claim @graph.is_consistent() and @graph.keeps_all_but([])

// Says whether a block is a root, or still has its keeper.
fn Graph.is_kept(self, id: ObjectId) -> Bool {
  node = @blocks.get(id) else return false
  if node.root_bytes > 0 or @held.has(id) { return true }
  node.keeper is some(keeper)
    and node.referrers.has(keeper)
    and @blocks.get(keeper) is some(other)
    and not other.is_lost
    and other.rank < node.rank
}

pub fn Reach.new() -> Reach { Reach {} }

// Returns how many times a search has looked at a block.
pub fn Reach.visit_count(self) -> Int { @graph.visit_count }

// Follows a step, and returns the blocks that it lost, oldest first.
pub fn Reach.update(edit self, objects: Objects, step: Step) -> List<ObjectId> {
  claim every id: ObjectId {
    result.has(id) == (@is_lost(id) and not (old self).is_lost(id))
  }

  claim every id: ObjectId {
    if (old self).is_lost(id) { @is_lost(id) }
  }

  claim every id: ObjectId { @graph.held.has(id) == step.held.has(id) }

  var suspects = @graph.hold(step.held)
  for event in step.events {
    // A block that may have lost its keeper is a suspect.
    invariant @graph.is_consistent() and @graph.keeps_all_but(suspects)
    invariant @graph.has_losses_of(old @graph)

    @graph.follow(objects, event, edit suspects)
  }

  var lost = @graph.settle(suspects)
  lost.sort()
  lost
}

// A program can't get a pointer to a block that it can't reach. If it seems to, a block was wrongly
// marked, and every later picture would be wrong.
fn Graph.check_in_reach(self, id: ObjectId) {
  if @blocks.get(id) is some(node) and node.is_lost { panic("a lost block is never used again") }
}

// Replaces what's held, and returns what no longer is.
fn Graph.hold(edit self, held: [ObjectId]) -> List<ObjectId> {
  proved require @is_consistent() and @keeps_all_but([])
  claim @is_consistent() and @keeps_all_but(result)
  claim identical(@blocks, old @blocks) and every id: ObjectId { @held.has(id) == held.has(id) }

  for id in held { @check_in_reach(id) }
  was_held = replace(edit @held, Set.of(held))
  was_held.difference(@held).keys()
}

fn Graph.follow(edit self, objects: Objects, event: Event, edit suspects: List<ObjectId>) {
  proved require @is_consistent() and @keeps_all_but(suspects)
  claim @is_consistent() and @keeps_all_but(suspects)
  claim @has_losses_of(old self) and identical(@held, old @held)

  // The graph changes as the event says, and in no other way.
  claim every id: ObjectId {
    is_born = event == :born(id) and objects.all[Int(id)].role is :block(_)
    @blocks.has(id) == (is_born or ((old @blocks).has(id) and event != :died(id)))
  }

  claim match event {
    :linked(holder, target, bytes) => @has_counts_of(old self, holder, target, bytes)
    else => @has_counts_of(old self, none, none, 0)
  }

  match event {
    :born(id) => if objects.get(id).role is :block(number) {
      if @blocks.has(id) { panic("an id is never used again") }
      @blocks[id] = Node { rank: number }
      suspects.push(id)
    }
    :died(id) => @forget(id)
    :linked(holder, target, bytes) => if @blocks.has(target) {
      @count_link(holder, target, bytes)
      if bytes < 0 { suspects.push(target) }
    }
    :wrote(_, _, _) => {}
  }
}

fn Graph.forget(edit self, id: ObjectId) {
  proved require @is_consistent()
  claim @is_consistent() and @has_losses_of(old self) and identical(@held, old @held)
  claim @has_counts_of(old self, none, none, 0)
  claim every other: ObjectId {
    @blocks.has(other) == (other != id and (old @blocks).has(other))
  }

  claim every other: ObjectId {
    if other != id and (old self).is_kept(other) { @is_kept(other) }
  }

  @check_in_reach(id)
  node = @blocks.swap_remove(id) else return
  if not node.targets.is_empty() { panic("a block's pointers end before it does") }
  for referrer, _ in node.referrers {
    if edit @blocks.get(referrer) is some(holder) { _ = holder.targets.swap_remove(id) }
  }
}

fn Graph.count_link(edit self, holder: ObjectId, target: ObjectId, bytes: Int) {
  proved require @is_consistent()
  claim @is_consistent() and @has_losses_of(old self) and identical(@held, old @held)
  claim every id: ObjectId { @blocks.has(id) == (old @blocks).has(id) }
  claim @has_counts_of(old self, holder, target, bytes)
  claim every id: ObjectId {
    if (old self).is_kept(id) and (id != target or bytes >= 0) { @is_kept(id) }
  }

  @check_in_reach(target)
  if not @blocks.has(holder) {
    @blocks[target].root_bytes += bytes
    return
  }

  total = (@blocks[target].referrers.get(holder) else 0) + bytes
  if total > 0 {
    @blocks[target].referrers[holder] = total
    @blocks[holder].targets.add(target)
  } else {
    _ = @blocks[target].referrers.swap_remove(holder)
    _ = @blocks[holder].targets.swap_remove(target)
  }
}

// Finds each suspect a keeper, or marks it as lost. Returns those that it marked.
fn Graph.settle(edit self, take suspects: List<ObjectId>) -> List<ObjectId> {
  proved require @is_consistent() and @keeps_all_but(suspects)
  claim @is_consistent() and @keeps_all_but([]) and @has_pointers_of(old self)
  claim every id: ObjectId { @is_lost(id) == ((old self).is_lost(id) or result.has(id)) }
  claim every id in result { not (old self).is_lost(id) }

  var lost = List<ObjectId>()
  while suspects.pop() is some(suspect) {
    invariant @is_consistent() and @keeps_all_but(suspects) and @has_pointers_of(old self)
    invariant every id: ObjectId { @is_lost(id) == ((old self).is_lost(id) or lost.has(id)) }
    invariant every id in lost { not (old self).is_lost(id) }

    if @blocks.get(suspect)?.is_lost != false { continue }
    stranded = @search_back(suspect)
    @mark_lost(stranded, edit suspects)
    lost.extend(stranded)
  }

  lost
}

// What these blocks kept becomes suspect.
fn Graph.mark_lost(edit self, ids: [ObjectId], edit suspects: List<ObjectId>) {
  proved require @is_consistent() and @are_stranded(ids)
  claim @is_consistent() and @has_pointers_of(old self)
  claim every id: ObjectId { @is_lost(id) == ((old self).is_lost(id) or ids.has(id)) }
  claim every id: ObjectId {
    if (old self).is_kept(id) or (old suspects).has(id) { @is_kept(id) or suspects.has(id) }
  }

  for at, id in ids {
    invariant @has_pointers_of(old self)
    invariant every other: ObjectId {
      @is_lost(other) == ((old self).is_lost(other) or ids[..at].has(other))
    }

    invariant every other: ObjectId {
      if (old self).is_kept(other) or (old suspects).has(other) {
        @is_kept(other) or suspects.has(other)
      }
    }

    @blocks[id].is_lost = true
    suspects.extend(@blocks[id].targets.keys())
  }
}

// Follows pointers backward from a block, nearest first, to find what keeps it reachable. If
// nothing does, this returns the block and all that point to it, which are lost too.
fn Graph.search_back(edit self, suspect: ObjectId) -> List<ObjectId> {
  proved require @is_consistent() and @blocks.has(suspect) and not @is_lost(suspect)
  claim @is_consistent() and @has_pointers_of(old self) and @has_losses_of(old self)
  claim every id: ObjectId {
    if (old self).is_kept(id) { @is_kept(id) }
  }

  claim @are_stranded(result) and (@is_kept(suspect) or result.has(suspect))

  @visit_count += 1
  if @is_kept(suspect) { return [] }

  rank = @blocks[suspect].rank
  var visits: List<Visit> = [Visit { block: suspect, distance: 0, toward: 0 }]
  var seen = Set.of([suspect]), next = 0
  while next < visits.size {
    invariant identical(@blocks, old @blocks) and identical(@held, old @held)
    invariant 0 <= next <= visits.size and @is_search(visits, suspect)
    invariant has_blocks_of(seen, visits)
    invariant every visit in visits { not @is_root(visit.block) }
    invariant every visit in visits { @blocks[visit.block].rank >= rank - visit.distance }
    invariant every at in 0..next { @has_seen_referrers(visits[at].block, seen) }

    if @visit_referrers(edit visits, edit seen, next, rank) {
      @appoint_keepers(visits, rank)
      return []
    }

    next += 1
  }

  seen.keys()
}

// Says whether a visit's block could start a line of keepers that ends at the suspect.
fn Graph.is_anchor(self, visit: Visit, suspect_rank: Int) -> Bool {
  node = @blocks.get(visit.block) else return false
  node.root_bytes > 0 or @held.has(visit.block) or node.rank <= suspect_rank - visit.distance
}

// Adds the blocks that point to one visit's. Returns true as soon as it has added an anchor.
fn Graph.visit_referrers(
  edit self,
  edit visits: List<Visit>,
  edit seen: Set<ObjectId>,
  toward: Int,
  suspect_rank: Int,
) -> Bool {
  proved require 0 <= toward < visits.size and @is_search(visits, visits[0].block)
  proved require has_blocks_of(seen, visits)
  claim identical(@blocks, old @blocks) and identical(@held, old @held)
  claim (old visits).is_prefix_of(visits) and @is_search(visits, visits[0].block)
  claim has_blocks_of(seen, visits) and every id in old seen { seen.has(id) }
  claim if result {
    visits.size > old visits.size
  } else {
    @has_seen_referrers(visits[toward].block, seen)
  }

  claim every at in old visits.size..visits.size {
    @is_anchor(visits[at], suspect_rank) == (result and at == visits.size - 1)
  }

  Visit { block, distance, .. } = visits[toward]
  referrers = @blocks[block].referrers
  for referrer, _ in referrers {
    invariant (old visits).is_prefix_of(visits) and @is_search(visits, visits[0].block)
    invariant has_blocks_of(seen, visits) and every id in old seen { seen.has(id) }
    invariant every at in old visits.size..visits.size { not @is_anchor(visits[at], suspect_rank) }
    invariant every holder: ObjectId {
      if @points_to(holder, block) { _rest.has(holder) or @is_lost(holder) or seen.has(holder) }
    }

    @visit_count += 1
    if seen.has(referrer) or @blocks[referrer].is_lost { continue }
    visit = Visit { block: referrer, distance: distance + 1, toward }
    seen.add(referrer)
    visits.push(visit)
    if @is_anchor(visit, suspect_rank) { return true }
  }

  false
}

// Makes each block on the path from the last visit to the suspect the keeper of the next, with
// ranks that rise along it. Lowering a block's rank can't harm the blocks that it keeps.
fn Graph.appoint_keepers(edit self, visits: [Visit], suspect_rank: Int) {
  proved require visits.size > 1 and @is_search(visits, visits[0].block)
  proved require every at in 0..visits.size - 1 {
    @blocks[visits[at].block].rank >= suspect_rank - visits[at].distance
  }

  proved require @is_anchor(visits[visits.size - 1], suspect_rank)
  claim @has_pointers_of(old self) and @has_losses_of(old self) and @is_kept(visits[0].block)
  claim every id: ObjectId {
    if (old self).is_kept(id) { @is_kept(id) }
  }

  var at = visits.size - 1
  edit first = @blocks[visits[at].block]
  first.rank = min(first.rank, suspect_rank - visits[at].distance)
  while at > 0 {
    invariant 0 <= at < visits.size and @has_pointers_of(old self) and @has_losses_of(old self)
    invariant @blocks[visits[at].block].rank <= suspect_rank - visits[at].distance
    invariant every i in 0..at {
      @blocks[visits[i].block].rank >= suspect_rank - visits[i].distance
    }

    invariant at == visits.size - 1 or @is_kept(visits[at].block)
    invariant every id: ObjectId {
      if (old self).is_kept(id) { @is_kept(id) }
    }

    keeper = visits[at].block
    at = visits[at].toward
    edit node = @blocks[visits[at].block]
    node.keeper = keeper
    node.rank = suspect_rank - visits[at].distance
  }
}
