import branches { LooseReference, Node, Reference, Tree }
import ./paste { Pasted, as_named, paste, pasted }
import ./sketch

test "a branch is copied whole, and the table gives its new identifiers" {
  copied = paste("top( a=group( b=dot c=line ) d )", "a", "x")
  expect sketch.show(copied.tree) == "x 1=group( 2=dot 3=line )"
  expect copied.new_ids == Map<Text, Text>.of_pairs([("a", "1"), ("b", "2"), ("c", "3")])
}

test "a reference between copied nodes points at the copy" {
  source = "a keep:a keep:c( b keep:a keep: ) c keep:b"
  expect pasted(source, "a c", source) == "{source} 1 keep:1 keep:3( 2 keep:1 keep: ) 3 keep:2"
}

test "a node that's selected twice, or inside another branch, is copied once and in order" {
  expect pasted("a=first( b=inner ) c=second", "c b a c", "") == "1=first( 2=inner ) 3=second"
}

test "an empty selection changes nothing" {
  copied = paste("a", "", "x( y )")
  expect copied.tree == sketch.read("x( y )") and copied.new_ids.is_empty()
}

test "an empty selection's place isn't checked, but the parent for definitions is" {
  source = "1=gold 2=star bring:1 3=gold"
  copied = paste(source, "", "10=page", :after("99"))
  expect copied.tree == sketch.read("10=page") and copied.new_ids.is_empty()
  expect copied.loose.is_empty()
  expect paste(source, "", "10=page", definitions_in: "99") fails :not_in_destination("99")
}

test "the copies go where they're told" {
  expect pasted("a b", "a b", "x( y z )", :first_in("x")) == "x( 1 2 y z )"
  expect pasted("a b", "a b", "x( y z )", :last_in("x")) == "x( y z 1 2 )"
  expect pasted("a b", "a b", "x( y z )", :last_in("y")) == "x( y( 1 2 ) z )"
  expect pasted("a b", "a b", "x( y z )", :after("y")) == "x( y 1 2 z )"
  expect pasted("a b", "a b", "x( y z )", :first_in(none)) == "1 2 x( y z )"
}

test "branches with different parents can each follow their original" {
  source = "x( a keep:c b ) y( c( d ) e )"
  expect pasted(source, "a c", source, :after_originals)
    == "x( a keep:c 1 keep:2 b ) y( c( d ) 2( 3 ) e )"
}

test "a branch can be copied into itself" {
  expect pasted("a( b )", "a", "a( b )", :last_in("b")) == "a( b( 1( 2 ) ) )"
}

test "a node that isn't there is refused" {
  expect paste("a", "a b", "b") fails :not_in_source("b")
  expect paste(
    "a",
    "a",
    "x",
    each(:first_in("a"), :last_in("a"), :after("a"), :after_originals),
  ) fails :not_in_destination("a")
}

test "an identifier that's in use is passed over" {
  expect pasted("a b", "a b", "1 3") == "1 3 2 4"
}

test "a new node never becomes the target of a dangling reference" {
  expect pasted("a keep:2", "a", "x keep:1") == "x keep:1 3 keep:2"
}

test "an identifier that only a cleared reference named is free" {
  source = Tree<Int, Int, Int>.of([
    Node { id: 2, value: 0, references: [Reference { kind: 0, target: 100 }] },
  ])
  var supply: List<Int> = [100]
  copied = branches.duplicate(
    source,
    [2],
    Tree<Int, Int, Int>.of([]),
    :last_in(none),
    none,
    _ => :clear,
    () => supply.pop(),
  )
  expect copied.tree.nodes()
    == [Node { id: 100, value: 0, references: [Reference { kind: 0, target: none }] }]
  expect copied.loose == [LooseReference { node: 100, index: 0, target: 100, reason: :cleared }]
}

test "an identifier that's cleared in one reference and kept in another is in use" {
  expect pasted("a clear:1 keep:1", "a", "") == "2 clear: keep:1"
  expect pasted("a clear:1 bring:1", "a", "") == "2 clear: bring:1"
  expect pasted("a", "a", "x clear:1") == "x clear:1 2"
}

test "new identifiers can be the same as the old ones" {
  expect pasted("2=a keep:1 1=b keep:2", "1 2", "") == "1=a keep:2 2=b keep:1"
}

fn paste_two(take supply: List<Text>) -> Pasted {
  supply.reverse()
  branches.duplicate(
    sketch.read("a( b )"),
    ["a"],
    sketch.read("x"),
    :last_in(none),
    none,
    as_named,
    () => supply.pop(),
  )
}

test "a supply that runs out or repeats itself is refused" {
  expect sketch.show(paste_two(["p", "q"]).tree) == "x p( q )"
  expect paste_two(["p", "x"]) fails :out_of_ids
  expect paste_two(["p", "p", "q"]) fails :repeated_id("p")
  expect paste_two(["x", "x", "p", "q"]) fails :repeated_id("x")
}
