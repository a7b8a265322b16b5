// A shortcut that keeps a power's search from reading the same neighbors again and again.
//
// In a dense part of a graph, each node has nearly the same long list of neighbors, and a search
// has reached almost all of them once it has read the first list. So a node with a long list,
// called a hub, also keeps its neighbors as bits, and a search keeps a bit for each neighbor of the
// hubs that it has been through. Those are covered. At the next hub, it compares the bits 64 at a
// time, and only looks at the neighbors in words that aren't all covered.
//
// That only pays if a hub's bits lie in a few words. The caller's numbers may be spread anywhere,
// so each node is given a place for its bit, beside nodes that share its hubs.
//
// The shortcut never changes a result. A search reaches the same nodes in the same order as it
// would by reading every list.

part of graphops

// A shorter list of neighbors is quick enough to read.
const min_hub_size = 32

// If a node's neighbors are spread more thinly over the words, its list is as quick to read.
const min_neighbors_per_word = 1.5

// Picking out and sorting a hub's unreached neighbors is only quicker than reading its whole list
// if the list has at least this many neighbors for each of them.
const min_neighbors_per_unreached = 16

// Each node's place, and its Hub if it's worth having one. All of a graph's searches share these.
data Hubs { places: List<Size>, by_node: List<Hub?> }

// Some of the 64 places from `64 * word` on.
data Block { word: Size, bits: u64 }

// A node's neighbors by their places. `members` has those in each block. It's kept apart because a
// search mostly reads just the blocks.
data Hub { blocks: List<Block>, members: List<List<Neighbor>> }

fn Hubs.of(neighbors: [List<Neighbor>]) -> Hubs {
  proved require every list in neighbors {
    every next in list { next.node < neighbors.size }
  }

  claim result.are_for(neighbors)

  places = places_for(neighbors)
  by_node = hubs_for(neighbors, places)
  Hubs { places, by_node }
}

// Each hub in turn gives the next places to its neighbors that are still at their own numbers. With
// random turns, the more hubs two nodes share, the likelier it is that the same one places both,
// however they're numbered. The seed has no say in any result.
fn places_for(neighbors: [List<Neighbor>]) -> List<Size> {
  claim result.size == neighbors.size and result.all_distinct(place => place)

  var turns = List<Size>(), rng = random.new(0)
  for node, list in neighbors {
    if list.size >= min_hub_size { turns.push(node) }
  }

  rng.shuffle(edit turns)
  var places = List<Size>.filled_by(neighbors.size, node => node), unused: Size = neighbors.size
  for hub in turns {
    invariant places.all_distinct(place => place) and every place in places { place < unused }

    for next in neighbors[hub] {
      invariant places.all_distinct(place => place) and every place in places { place < unused }

      if places[next.node] != next.node { continue }
      places[next.node] = unused
      unused += 1
    }
  }

  places
}

// There are two places for each node: its own number, and one that a hub may give it.
fn word_count(places: [Size]) -> Size { (2 * places.size).ceil_div(64) }

fn hubs_for(neighbors: [List<Neighbor>], places: [Size]) -> List<Hub?> {
  proved require places.all_distinct(place => place)
  proved require every list in neighbors {
    every next in list { next.node < places.size }
  }

  claim result.size == neighbors.size
  claim every node, hub in result { is_hub_for(hub, neighbors[node], places) }

  var hubs = List<Hub?>.filled(neighbors.size, none)
  var last_users = List<Size?>.filled(word_count(places), none)
  for node, list in neighbors {
    if list.size < min_hub_size { continue }
    var words = 0
    for next in list {
      edit last_user = last_users[places[next.node] / 64]
      words += Int(last_user != node)
      last_user = node
    }

    if F64(list.size) >= min_neighbors_per_word * F64(words) { hubs[node] = Hub.of(list, places) }
  }

  hubs
}

fn Hub.of(neighbors: [Neighbor], places: [Size]) -> Hub {
  proved require places.all_distinct(place => place)
  proved require every next in neighbors { next.node < places.size }
  claim is_hub_for(result, neighbors, places)

  members = neighbors.group_by(next => places[next.node] / 64).values()
  prove every next in neighbors {
    any list in members { list.has(next) }
  }

  prove every list in members {
    every next in list { neighbors.has(next) }
  }

  prove every list in members { are_in_one_word(list, places) }
  Hub { blocks: members.map(list => Block.of(list, places)), members }
}

fn Block.of(members: [Neighbor], places: [Size]) -> Block {
  proved require are_in_one_word(members, places)
  claim every place: Int {
    result.has(place) == any next in members { places[next.node] == place }
  }

  var bits: u64 = 0
  for next in members { bits |= u64(1) << (places[next.node] % 64) }
  Block { word: places[members[0].node] / 64, bits }
}

// The neighbors of the hubs that a search has gone through, as a bit at each one's place. `used`
// lists the words that have any, so that clearing them doesn't go by the whole graph.
type Covered { words: List<u64>, used: List<Size> = [] }
  claim every word, bits in @words { bits == 0 or @used.has(word) }

fn Covered.new(hubs: Hubs) -> Covered {
  Covered { words: List.filled(word_count(hubs.places), u64(0)) }
}

fn Covered.has_block(self, block: Block) -> Bool {
  claim if result {
    every place: Int {
      if block.has(place) { @has(place) }
    }
  }

  block.bits & ~@words[block.word] == 0
}

// Which of a node's neighbors a search has to try. Trying them all is always right, and `only`
// leaves out ones that it has reached, which may be every one.
type ToTry = all | only(List<Neighbor>)

// Covers a hub's neighbors. They count as reached from then on, so the search has to try those that
// this returns.
fn Covered.visit(
  edit self,
  hub: Hub,
  neighbors: [Neighbor],
  places: [Size],
  reached: BitSet,
) -> ToTry {
  proved require is_hub_for(hub, neighbors, places) and @are_reached(places, reached)
  claim result.leaves_out_only(reached, neighbors)
  claim every node, place in places {
    if @has(place) { (old self).has(place) or leads_to(neighbors, node) }
  }

  // This is the usual case in a dense part.
  if hub.blocks.all(block => @has_block(block)) { return :only([]) }
  to_try = @unreached(hub, neighbors, places, reached)
  for block in hub.blocks { @add(block) }
  to_try
}

// Picks out a hub's unreached neighbors from the blocks that aren't covered, unless it finds too
// many.
fn Covered.unreached(
  self,
  hub: Hub,
  neighbors: [Neighbor],
  places: [Size],
  reached: BitSet,
) -> ToTry {
  proved require is_hub_for(hub, neighbors, places) and @are_reached(places, reached)
  claim result.leaves_out_only(reached, neighbors)

  var few = List<Neighbor>()
  for at, block in hub.blocks {
    invariant every earlier in 0..at {
      every next in hub.members[earlier] { reached.has(next.node) or few.has(next) }
    }

    if @has_block(block) { continue }
    for next in hub.members[at] {
      if not reached.has(next.node) { few.push(next) }
    }

    if few.size > neighbors.size / min_neighbors_per_unreached { return :all }
  }

  // The blocks group the neighbors by their places, but a search has to try them by their numbers.
  // The order of a power's edges and its routes depend on that, which only tests check.
  few.sort_by(next => next.node)
  :only(few)
}

fn Covered.add(edit self, block: Block) {
  claim every place: Int { @has(place) == ((old self).has(place) or block.has(place)) }

  if @words[block.word] == 0 { @used.push(block.word) }
  @words[block.word] |= block.bits
}

fn Covered.clear(edit self) {
  claim every place: Int { not @has(place) }

  for word in @used { @words[word] = 0 }
  @used.clear()
}

spec fn are_in_one_word(members: [Neighbor], places: [Size]) -> Bool {
  members.size > 0 and members[0].node < places.size and every next in members {
    next.node < places.size and places[next.node] / 64 == places[members[0].node] / 64
  }
}

spec fn Block.has(self, place: Int) -> Bool {
  place >= 0 and place / 64 == @word and has_bit(@bits, place % 64)
}

spec fn Covered.has(self, place: Int) -> Bool {
  place >= 0 and place / 64 < @words.size and has_bit(@words[place / 64], place % 64)
}

// The search has reached each node that's covered.
spec fn Covered.are_reached(self, places: [Size], reached: BitSet) -> Bool {
  every node, place in places {
    if @has(place) { reached.has(node) }
  }
}

// It has only real neighbors, and each one that it leaves out has been reached.
spec fn ToTry.leaves_out_only(self, reached: BitSet, neighbors: [Neighbor]) -> Bool {
  match self {
    :all => true
    :only(few) => (every next in few { neighbors.has(next) })
      and every next in neighbors { reached.has(next.node) or few.has(next) }
  }
}

spec fn Hubs.are_for(self, neighbors: [List<Neighbor>]) -> Bool {
  @by_node.size == neighbors.size
    and every node, hub in @by_node { is_hub_for(hub, neighbors[node], @places) }
}

// Each neighbor is a member of a block that has its place, and the blocks have no other node.
spec fn is_hub_for(hub: Hub?, neighbors: [Neighbor], places: [Size]) -> Bool {
  if hub is some(Hub { blocks, members }) {
    members.size == blocks.size
      and (every next in neighbors {
        any list in members { list.has(next) }
      })
      and (every at, block in blocks {
        every next in members[at] {
          neighbors.has(next) and next.node < places.size and block.has(places[next.node])
        }
      })
      and every block in blocks {
        every node, place in places {
          if block.has(place) { leads_to(neighbors, node) }
        }
      }
  }
}
