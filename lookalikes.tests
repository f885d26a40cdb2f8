// The examples at the top of lookalikes.stet. In each, the node a is selected.
import ./tests/paste { as_named }
import ./tests/sketch

// Returns the nodes that have landings, and the candidates for the definition g.
fn narrowed(ours: Str, theirs: Str) -> (Text, Text) {
  (source, destination) = (sketch.read(ours), sketch.read(theirs))
  (selected, needed, counterparts) = (Set<Text>.of(["a"]), source.order(), Map<Text, Text?>())
  matcher = Matcher.new(source, selected, needed, counterparts, destination)
  landings = matcher.markers(matcher.looks(value => value), as_named).landings

  graph = matcher.graph(as_named, value => value)
  found = Candidates.new(graph, matcher.preference(none, graph))
  root = needed.position("g") else panic("the source has g")
  (
    landings.map(spot => matcher.node_at(spot).id).join(" "),
    List
      .filled_by(destination.by_id.size, at => at)
      .filter(at => found.could_match(root, at))
      .map(at => matcher.node_at(Spot.theirs(at)).id)
      .join(" "),
  )
}

const sum = "a bring:g bring:h g=sum keep:t h=row( s=cell t=cell )"

test "landings tell references to identical parts of a definition apart" {
  expect narrowed(sum, "v=sum keep:y w=sum keep:z x=row( y=cell z=cell )") == ("s t y z", "w")
}

test "a node of theirs only has a landing if one of ours has its setting" {
  destination = "w=sum keep:z page( x=row( y=cell z=cell ) lone=cell ) column( other=cell )"
  expect narrowed(sum, destination) == ("s t y z", "w")
}

test "identifiers tell references to identical nodes of the destination apart" {
  expect narrowed("a bring:g g=rule keep:p", "v=rule keep:p w=rule keep:q p=pin q=pin") == ("", "v")
}
