// Who is registered, and inside whom.
import clock { random_id }

// Tells one coordinator's tree from another's. It's drawn at random.
pub type TreeId = distinct Int

// Identifies a participant. It never equals a later one, or one from another coordinator. A Poll
// and a Request each hold one, so they don't equal another coordinator's either.
pub type Participant { internal tree: TreeId, internal number: Int }

pub Participant is Equal

// The participant isn't registered here. It has quit, or it belongs to another coordinator.
pub data Gone { participant: Participant }

Gone is Shown {
  fn text(self) -> Text {
    "the participant has quit, or belongs to another coordinator"
  }
}

type Node { name: Text, parent: Participant? }

// Participants are numbered as they register, so a parent's number is less than its children's.
pub type Tree {
  pub readonly id: TreeId,
  nodes: Map<Participant, Node> = Map(),
  next_number: Int = 0,
}
  claim every participant, _ in @nodes { participant.tree == @id }
  claim every participant, _ in @nodes { 0 <= participant.number < @next_number }
  claim @next_number >= 0
  claim every participant, node in @nodes {
    if node.parent is some(parent) { @nodes.has(parent) and parent.number < participant.number }
  }

pub fn Tree.new() -> Tree { Tree { id: TreeId(random_id(Int.max_value())) } }

pub fn Tree.has(self, participant: Participant) -> Bool { @nodes.has(participant) }

pub fn Tree.name(self, participant: Participant) -> Str? { (try @nodes.get(participant)).name }

pub fn Tree.parent(self, participant: Participant) -> Participant? {
  (try @nodes.get(participant)).parent
}

pub fn Tree.add(edit self, take name: Text, parent: Participant?) -> Participant fails Gone {
  claim fails == (parent is some(outer) and not (old self).has(outer))
  claim if fails { identical(self, old self) }
  claim if succeeds {
    not (old self).has(result) and @has(result) and @parent(result) == parent
  }

  claim if succeeds {
    every other: Participant {
      other == result or @nodes.get(other) == (old @nodes).get(other)
    }
  }

  if parent is some(participant) and not @has(participant) { fail Gone { participant } }
  added = Participant { tree: @id, number: @next_number }
  @next_number += 1
  @nodes[added] = Node { name, parent }
  added
}

// Returns the root and everything inside it, at any depth.
pub fn Tree.subtree(self, root: Participant) -> Set<Participant> {
  require @has(root)

  claim @is_subtree(result, root)
  claim every each in result { @has(each) }

  @subtrees([root])
}

// Returns the roots and everything inside them, in one pass however many there are.
pub fn Tree.subtrees(self, roots: [Participant]) -> Set<Participant> {
  claim every each: Participant {
    result.has(each) == (roots.has(each) or (@parent(each) is some(parent) and result.has(parent)))
  }

  claim every each: Participant { result.has(each) == @is_within(each, roots) }

  var inside = Set.of(roots)
  order = oldest_first(@nodes.keys())
  for at, participant in order {
    invariant every root in roots { inside.has(root) }
    invariant every each in inside {
      roots.has(each) or (@parent(each) is some(parent) and inside.has(parent))
    }

    invariant every each in inside { @is_within(each, roots) }
    invariant every each in order[..at] {
      if @is_within(each, roots) { inside.has(each) }
    }

    invariant every each in order[..at] {
      if @parent(each) is some(parent) and inside.has(parent) { inside.has(each) }
    }

    if @parent(participant) is some(parent) and inside.has(parent) { inside.add(participant) }
  }

  inside
}

// Whether a participant is one of the roots, or is inside one at any depth.
pub spec fn Tree.is_within(self, participant: Participant, roots: [Participant]) -> Bool {
  claim if result { roots.size > 0 }

  decreases participant.number

  roots.has(participant) or (@parent(participant) is some(parent) and @is_within(parent, roots))
}

// What's inside a participant is inside all that it's inside.
pub proof fn Tree.nests(self, each: Participant, middle: Participant, outer: Participant) {
  require @is_within(each, [middle]) and @is_within(middle, [outer])

  claim @is_within(each, [outer])

  decreases each.number

  if each != middle and @parent(each) is some(parent) { @nests(parent, middle, outer) }
}

// Whether these are just the root, its children, their children and so on.
pub spec fn Tree.is_subtree(self, inside: Set<Participant>, root: Participant) -> Bool {
  every each: Participant {
    inside.has(each) == (each == root or (@parent(each) is some(parent) and inside.has(parent)))
  }
}

pub fn Tree.remove(edit self, leaving: Set<Participant>) {
  // Nobody is left without its parent.
  proved require every child: Participant {
    if @parent(child) is some(parent) and leaving.has(parent) { leaving.has(child) }
  }

  claim every each: Participant {
    if leaving.has(each) { not @has(each) } else { @nodes.get(each) == (old @nodes).get(each) }
  }

  @nodes.retain((participant, _) => not leaving.has(participant))
}

// A number only tells a participant from the others in its own tree.
spec fn are_distinct_in_one_tree(participants: [Participant]) -> Bool {
  participants.all_distinct(each => each)
    and every each in participants { each.tree == participants[0].tree }
}

// Puts each parent before its children.
pub fn oldest_first(participants: [Participant]) -> List<Participant> {
  proved require are_distinct_in_one_tree(participants)

  claim every each: Participant { result.has(each) == participants.has(each) }
  claim every later in 0..result.size {
    every earlier in 0..later { result[earlier].number < result[later].number }
  }

  participants.sorted_by(participant => participant.number)
}

// Puts each parent after its children.
pub fn newest_first(participants: [Participant]) -> List<Participant> {
  proved require are_distinct_in_one_tree(participants)

  claim every each: Participant { result.has(each) == participants.has(each) }
  claim every later in 0..result.size {
    every earlier in 0..later { result[earlier].number > result[later].number }
  }

  oldest_first(participants).reversed()
}
