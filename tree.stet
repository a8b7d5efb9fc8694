// Who is registered, and inside whom.

// Identifies a participant. Its number is never reused, but nothing ties it to one coordinator, so
// use it only with the one that it came from.
pub type Participant { internal number: Int }

pub Participant is Equal

// The participant has quit, so it's no longer registered.
pub data Gone { participant: Participant }

Gone is Shown {
  fn text(self) -> Text { "participant {@participant.number} has already quit" }
}

type Node { name: Text, parent: Participant? }

// Participants are numbered as they register, so a parent's number is less than its children's.
pub type Tree { nodes: Map<Participant, Node> = Map(), next_number: Int = 0 }

pub fn Tree.new() -> Tree { Tree {} }

pub fn Tree.has(self, participant: Participant) -> Bool { @nodes.has(participant) }

pub fn Tree.name(self, participant: Participant) -> Str? { (try @nodes.get(participant)).name }

pub fn Tree.parent(self, participant: Participant) -> Participant? {
  (try @nodes.get(participant)).parent
}

pub fn Tree.add(edit self, take name: Text, parent: Participant?) -> Participant fails Gone {
  if parent is some(participant) and not @has(participant) { fail Gone { participant } }
  added = Participant { number: @next_number }
  @next_number += 1
  @nodes[added] = Node { name, parent }
  added
}

// Returns the root and everything inside it, at any depth.
pub fn Tree.subtree(self, root: Participant) -> Set<Participant> {
  require @has(root)

  var inside = Set.of([root])
  for participant in oldest_first(@nodes.keys()) {
    if @parent(participant) is some(parent) and inside.has(parent) { inside.add(participant) }
  }

  inside
}

// Removes participants, which have to include all of their own children.
pub fn Tree.remove(edit self, leaving: Set<Participant>) {
  @nodes.retain((participant, _) => not leaving.has(participant))
}

// Puts each parent before its children.
pub fn oldest_first(participants: [Participant]) -> List<Participant> {
  participants.sorted_by(participant => participant.number)
}

// Puts each parent after its children.
pub fn newest_first(participants: [Participant]) -> List<Participant> {
  oldest_first(participants).reversed()
}
