// Lets a power's search skip a hub's neighbors 64 at a time, where earlier hubs have had them.
//
// For that, a hub's neighbors have to be bits in just a few words. The caller's numbers may be
// spread anywhere, so each node is given a place for its bit, beside nodes that share its hubs.

part of graphops

// A shorter list of neighbors is quick enough to read.
const min_hub_size = 32

// Some of the 64 places from `64 * word` on.
data Block { word: Size, bits: u64 }

// A node's neighbors by their places. `members` has those in each block. It's kept apart because a
// search mostly reads just the blocks.
data Hub { blocks: List<Block>, members: List<List<Neighbor>> }

// Each hub in turn gives the next places to its neighbors that are still at their own numbers. With
// random turns, the more hubs two nodes share, the likelier it is that the same one places both,
// however they're numbered. The seed has no say in any result.
fn places_for(neighbors: [List<Neighbor>]) -> List<Size> {
  claim result.size == neighbors.size and result.all_distinct(place => place)

  var turns = List<Size>(), rng = random.new(0)
  for node, list in neighbors {
    if list.size >= min_hub_size { turns.push(node) }
  }

  rng.shuffle(edit turns)
  var places = List<Size>.filled_by(neighbors.size, node => node), unused: Size = neighbors.size
  for hub in turns {
    invariant places.all_distinct(place => place) and every place in places { place < unused }

    for next in neighbors[hub] {
      invariant places.all_distinct(place => place) and every place in places { place < unused }

      if places[next.node] != next.node { continue }
      places[next.node] = unused
      unused += 1
    }
  }

  places
}

// There are two places for each node: its own number, and one that a hub may give it.
fn word_count(places: [Size]) -> Size { (2 * places.size).ceil_div(64) }

// If a node's neighbors are spread over nearly as many words, its list is as quick to read, and so
// it gets no hub.
fn hubs_for(neighbors: [List<Neighbor>], places: [Size]) -> List<Hub?> {
  proved require places.all_distinct(place => place)
  proved require every list in neighbors {
    every next in list { next.node < places.size }
  }

  claim result.size == neighbors.size
  claim every node, hub in result { is_hub_for(hub, neighbors[node], places) }

  var hubs = List<Hub?>.filled(neighbors.size, none)
  var last_users = List<Size?>.filled(word_count(places), none)
  for node, list in neighbors {
    if list.size < min_hub_size { continue }
    var words = 0
    for next in list {
      edit last_user = last_users[places[next.node] / 64]
      words += Int(last_user != node)
      last_user = node
    }

    if 3 * words <= 2 * list.size { hubs[node] = Hub.of(list, places) }
  }

  hubs
}

fn Hub.of(neighbors: [Neighbor], places: [Size]) -> Hub {
  proved require places.all_distinct(place => place)
  proved require every next in neighbors { next.node < places.size }
  claim is_hub_for(result, neighbors, places)

  members = neighbors.group_by(next => places[next.node] / 64).values()
  prove every next in neighbors {
    any list in members { list.has(next) }
  }

  prove every list in members {
    every next in list { neighbors.has(next) }
  }

  prove every list in members { are_in_one_word(list, places) }
  Hub { blocks: members.map(list => Block.of(list, places)), members }
}

fn Block.of(members: [Neighbor], places: [Size]) -> Block {
  proved require are_in_one_word(members, places)
  claim every place: Int {
    result.has(place) == any next in members { places[next.node] == place }
  }

  var bits: u64 = 0
  for next in members { bits |= u64(1) << (places[next.node] % 64) }
  Block { word: places[members[0].node] / 64, bits }
}

// The neighbors of the hubs that a search has gone through, as a bit at each one's place. `used`
// lists the words that have any, so that clearing them doesn't go by the whole graph.
type Covered { places: List<Size>, words: List<u64>, used: List<Size> = [] }
  claim every word, bits in @words { bits == 0 or @used.has(word) }

fn Covered.has_block(self, block: Block) -> Bool {
  claim if result {
    every place: Int {
      if block.has(place) { @has_place(place) }
    }
  }

  block.bits & ~@words[block.word] == 0
}

// Covers a hub's neighbors, and returns those that haven't been reached, in order. It returns none
// if they're so many that reading the whole list is quicker.
fn Covered.visit(edit self, hub: Hub, neighbors: [Neighbor], reached: BitSet) -> List<Neighbor>? {
  proved require is_hub_for(hub, neighbors, @places)
  claim @places == old @places
  claim every node: Int {
    if @has(node) { (old self).has(node) or leads_to(neighbors, node) }
  }

  claim if result is some(few) {
    (every next in few { neighbors.has(next) }) and every next in neighbors {
      (old self).has(next.node) or reached.has(next.node) or leads_to(few, next.node)
    }
  }

  if hub.blocks.all(block => @has_block(block)) { return [] }
  few = @unreached(hub, neighbors, reached)
  for block in hub.blocks { @add(block) }
  few
}

fn Covered.unreached(self, hub: Hub, neighbors: [Neighbor], reached: BitSet) -> List<Neighbor>? {
  proved require is_hub_for(hub, neighbors, @places)
  claim if result is some(few) {
    (every next in few { neighbors.has(next) })
      and every next in neighbors { @has(next.node) or reached.has(next.node) or few.has(next) }
  }

  var few = List<Neighbor>()
  for at, block in hub.blocks {
    invariant every earlier in 0..at {
      every next in hub.members[earlier] {
        @has(next.node) or reached.has(next.node) or few.has(next)
      }
    }

    if @has_block(block) { continue }
    for next in hub.members[at] {
      if not reached.has(next.node) { few.push(next) }
    }

    if few.size > neighbors.size / 16 { return none }
  }

  few.sort_by(next => next.node)
  few
}

fn Covered.add(edit self, block: Block) {
  claim @places == old @places
  claim every place: Int {
    @has_place(place) == ((old self).has_place(place) or block.has(place))
  }

  if @words[block.word] == 0 { @used.push(block.word) }
  @words[block.word] |= block.bits
}

fn Covered.clear(edit self) {
  claim @places == old @places and every node: Int { not @has(node) }

  for word in @used { @words[word] = 0 }
  @used.clear()
}

spec fn are_in_one_word(members: [Neighbor], places: [Size]) -> Bool {
  members.size > 0 and members[0].node < places.size and every next in members {
    next.node < places.size and places[next.node] / 64 == places[members[0].node] / 64
  }
}

spec fn Block.has(self, place: Int) -> Bool {
  place >= 0 and place / 64 == @word and has_bit(@bits, place % 64)
}

spec fn Covered.has_place(self, place: Int) -> Bool {
  place >= 0 and place / 64 < @words.size and has_bit(@words[place / 64], place % 64)
}

spec fn Covered.has(self, node: Int) -> Bool {
  0 <= node < @places.size and @has_place(@places[node])
}

// Each neighbor is a member of a block that has its place, and the blocks have no other node.
spec fn is_hub_for(hub: Hub?, neighbors: [Neighbor], places: [Size]) -> Bool {
  if hub is some(Hub { blocks, members }) {
    members.size == blocks.size
      and (every next in neighbors {
        any list in members { list.has(next) }
      })
      and (every at, block in blocks {
        every next in members[at] {
          neighbors.has(next) and next.node < places.size and block.has(places[next.node])
        }
      })
      and every block in blocks {
        every node, place in places {
          if block.has(place) { leads_to(neighbors, node) }
        }
      }
  }
}
