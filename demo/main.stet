// Asks four questions about a town's roads, each of a graph that's derived from them.
import graphops { Graph, Limit, Walk }

data Place { name: Text, district: Text }
data Road { name: Text, minutes: u32 }
type Town = Graph<Place, Road>

const limit = Limit { nodes: 50, edges: 80 }
const mill = 0
const harbor = 4

fn build_town() -> Town {
  Town.of(
    :undirected,
    [
      Place { name: "Mill", district: "West" },
      Place { name: "Farm", district: "West" },
      Place { name: "Square", district: "Center" },
      Place { name: "Market", district: "Center" },
      Place { name: "Harbor", district: "East" },
    ],
    [
      (0, 1, Road { name: "Mill Lane", minutes: 4 }),
      (1, 2, Road { name: "Farm Road", minutes: 6 }),
      (0, 2, Road { name: "Old Road", minutes: 12 }),
      (2, 3, Road { name: "High Street", minutes: 2 }),
      (3, 4, Road { name: "Quay Street", minutes: 5 }),
    ],
  )
}

fn describe(town: Town, walk: Walk) -> Text {
  walk.nodes.map(node => town.nodes[node].name).join(" > ")
}

// Two couriers each take one road per round. A node of the product is where they both are.
fn swap_couriers(town: Town) {
  pairs = graphops.product(town, town, :tensor, limit)
  network = pairs.graph.network() else panic("the limit is far below a network's")
  costs = List.filled(pairs.graph.edges.size, u32(1))
  path = network.shortest_path(
    pairs.node_of(mill, harbor),
    pairs.node_of(harbor, mill),
    costs,
  ) else {
    Console.print("The couriers can't swap places.")
    return
  }

  (first, second) = pairs.translate(Walk.of(path))
  Console.print("The couriers swap places in {path.cost} rounds:")
  Console.print("  {describe(town, first)}")
  Console.print("  {describe(town, second)}")
}

// The roads that meet High Street are its neighbors in the line graph.
fn list_junctions(town: Town) {
  for edge in graphops.line_graph(town, limit).graph.edges {
    turn = edge.data
    first = town.edges[turn.from_edge].data.name
    second = town.edges[turn.to_edge].data.name
    if first == "High Street" or second == "High Street" {
      Console.print("{first} meets {second} at {town.nodes[turn.node].name}.")
    }
  }
}

// Plans a trip by districts, and then finds the roads for it.
fn cross_districts(town: Town) {
  districts = graphops.quotient(town, (_, place) => place.district, graphops.simple, limit)
  stops = ["West", "Center", "East"].map(
    name => districts.node_with(name) else panic("the town has each district")
  )
  trip = districts.translate(districts.graph.walk_through(stops), from: mill)
  minutes = trip.edges.sum(edge => Int(town.edges[edge].data.minutes))
  Console.print("West, Center, East is {describe(town, trip)}, in {minutes} minutes.")
}

fn ask_too_much(town: Town) {
  _ = graphops.product(town, town, :strong, limit) catch refusal {
    Console.print("The strong product is refused: {refusal}.")
  }
}

fn main() {
  town = build_town()
  swap_couriers(town)
  list_junctions(town)
  cross_districts(town)
  ask_too_much(town)
}
