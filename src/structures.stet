// Recognizes lists and trees, and picks for each block the one block that it's drawn after or
// under.
//
// A struct's own description says which of its fields can link it to its kind. Their names, and
// then the run, show which of those only point back, as `prev` and `parent` do. One forward field
// makes a list, and more make a tree.
import graph
import ./survey { Link, Subject, Survey }
import ./types { Cell, TypeId, Types }

// A field with one of these in its name is taken to point back.
const backward_names = ["prev", "parent", "back"]

// A block that's drawn with its owner has that space for as long as the owner's structure lives, so
// a taller one stands alone, where its space is used again as soon as it's freed.
const tallest_owned = 40

// A field that leads to more of the same struct. `row` is its row in the struct's box.
pub data Branch { row: Int, label: Text }

pub type Form = single | list | tree

pub data Member {
  form: Form,
  parent: Int? = none,
  row: Int = 0,              // The parent's row that points here.
  children: List<Int> = [],  // The best supported come first.
}

pub data Structures {
  members: List<Member>,  // One for each subject of the survey. They make a forest.
  branches: Map<TypeId, List<Branch>>,
}

pub fn form_of(branches: [Branch]) -> Form {
  match branches.size {
    0 => :single
    1 => :list
    else => :tree
  }
}

// Returns the struct that a subject is, if it's a block with just one.
fn node_type(descriptions: Types, subject: Subject) -> TypeId? {
  type_id = subject.object.type_id
  if descriptions.is_record(type_id) and subject.object.size == descriptions.size(type_id) {
    type_id
  } else {
    none
  }
}

// Returns the struct that both ends of a link are, if they're the same.
fn shared_type(descriptions: Types, found: Survey, link: Link) -> TypeId? {
  type_id = try node_type(descriptions, found.subjects[link.from])
  if node_type(descriptions, found.subjects[link.to]) == type_id { type_id } else { none }
}

pub fn recognize(descriptions: Types, found: Survey) -> Structures {
  var own_links = Map<TypeId, List<Link>>()
  for subject in found.subjects {
    if node_type(descriptions, subject) is some(type_id) {
      _ = own_links.get_or_insert(type_id, [])
    }
  }

  for link in found.links {
    if shared_type(descriptions, found, link) is some(type_id) { own_links[type_id].push(link) }
  }

  var branches = Map<TypeId, List<Branch>>()
  for type_id, links in own_links {
    branches[type_id] = forward_fields(descriptions, type_id, links)
  }

  members = found.subjects.map(subject => Member {
    form: if node_type(descriptions, subject) is some(id) {
      form_of(branches[id])
    } else {
      :single
    },
  })

  var structures = Structures { members, branches }
  structures.choose_parents(descriptions, found)
  structures
}

spec fn says_back(label: Str) -> Bool {
  name = label.lower_ascii()
  name.contains("prev") or name.contains("parent") or name.contains("back")
}

// Whatever its name, a field points back if most of its links are answered by a link in a forward
// field.
fn forward_fields(descriptions: Types, type_id: TypeId, links: [Link]) -> List<Branch> {
  // A field that's named as pointing back is never a branch, unless all the struct's links are.
  claim if result.any(branch => says_back(branch.label)) {
    every cell in descriptions.cells(Cell { label: "", type_id, offset: 0 }) {
      if descriptions.pointee(cell.type_id) == type_id { says_back(cell.label) }
    }
  }

  possible = possible_branches(descriptions, type_id)
  var forward = Set.of(possible.map(branch => branch.row))
  by_ends = links.group_by(link => (link.from, link.to))
  by_row = links.group_by(link => link.row)
  candidates = forward.keys().filter(row => by_row.has(row))
  for row in candidates.sorted_by(row => (-by_row[row].size, -row)) {
    answered = by_row[row].count(link => {
      answers = by_ends.get((link.to, link.from)) else return false
      answers.any(
        answer => answer.row != row and forward.has(answer.row) and lasts_with(link, answer)
      )
    })

    if answered * 2 > by_row[row].size { _ = forward.swap_remove(row) }
  }

  possible.filter(branch => forward.has(branch.row))
}

// Returns the fields that point to a struct's own kind, without those that are named as pointing
// back, unless they all are.
fn possible_branches(descriptions: Types, type_id: TypeId) -> List<Branch> {
  var onward = List<Branch>(), backward = List<Branch>()
  cells = descriptions.cells(Cell { label: "", type_id, offset: 0 })
  for row, cell in cells {
    invariant every branch in onward { not says_back(branch.label) }
    invariant if onward.is_empty() {
      every done in cells[..row] {
        if descriptions.pointee(done.type_id) == type_id { says_back(done.label) }
      }
    }

    if descriptions.pointee(cell.type_id) != type_id { continue }
    branch = Branch { row, label: cell.label }
    name = cell.label.lower_ascii()
    if backward_names.any(word => name.contains(word)) {
      backward.push(branch)
    } else {
      onward.push(branch)
    }
  }

  if onward.is_empty() { backward } else { onward }
}

// A rotation makes two nodes point at each other too, but only for a moment.
fn lasts_with(link: Link, answer: Link) -> Bool {
  link.life.overlap(answer.life) * 2 > link.life.end - link.life.start
}

// Says whether a subject follows its parent in a list.
pub fn Structures.is_in_list(self, found: Survey, index: Int) -> Bool {
  parent = @members[index].parent else return false
  @members[index].form is :list
    and @members[parent].form is :list
    and found.subjects[parent].object.type_id == found.subjects[index].object.type_id
}

// Makes each child of a forest join its parent, without ever closing a cycle.
type Forest { groups: graph.UnionFind = graph.UnionFind.new(), roots: Map<Int, Int> = Map() }

fn Forest.root(edit self, index: Int) -> Int { @roots.get(@groups.find(index)) else index }

fn Forest.adopt(edit self, edit members: [Member], parent: Int, row: Int, child: Int) -> Bool {
  root = @root(parent)
  if members[child].parent is not none or not @groups.union(parent, child) { return false }
  @roots[@groups.find(parent)] = root
  members[child].parent = parent
  members[child].row = row
  members[parent].children.push(child)
  true
}

// A structure's own links are taken before those to other things. Within each sort, those that
// describe it when it was fullest come first.
fn Structures.choose_parents(edit self, descriptions: Types, found: Survey) {
  var of_lists = List<Link>(), of_trees = List<Link>(), others = List<Link>()
  ranked = found.links.sorted_by(link => (link.fullness, link.steps_full, -link.life.start))
  for link in reverse ranked {
    type_id = shared_type(descriptions, found, link) else {
      if found.subjects[link.to].height <= tallest_owned { others.push(link) }
      continue
    }

    if not @branches[type_id].any(branch => branch.row == link.row) { continue }
    if @members[link.from].form is :list { of_lists.push(link) } else { of_trees.push(link) }
  }

  var forest = Forest {}
  @link_lists(edit forest, of_lists)
  @link_trees(edit forest, of_trees)

  // An owner is usually older than what it owns, and a link the other way is a back pointer.
  for link in others.sorted_by(link => link.from > link.to) {
    _ = forest.adopt(edit @members, link.from, link.row, link.to)
  }
}

// A list is drawn in the order that it was built in, whatever is done to it later. A node that has
// pointed to itself is the start of a ring, so the links back to it are taken last.
fn Structures.link_lists(edit self, edit forest: Forest, links: [Link]) {
  ring_starts = Set.of(links.filter(link => link.from == link.to).map(link => link.to))
  in_order = links.sorted_by(link => (ring_starts.has(link.to), link.life.start))
  for link in in_order {
    _ = forest.adopt(edit @members, link.from, link.row, link.to)
  }

  // A list that runs into the middle of another, as after a pop and a push, goes in just there.
  for link in in_order {
    previous = @members[link.to].parent else continue
    head = forest.root(link.from)
    _ = forest.adopt(edit @members, previous, link.row, head)
  }
}

// First each field gets one child. Then come those that it pointed to at other times.
fn Structures.link_trees(edit self, edit forest: Forest, links: [Link]) {
  var filled = Set<(Int, Int)>()
  for link in links {
    if not filled.has((link.from, link.row))
        and forest.adopt(edit @members, link.from, link.row, link.to) {
      filled.add((link.from, link.row))
    }
  }

  for link in links {
    _ = forest.adopt(edit @members, link.from, link.row, link.to)
  }
}
