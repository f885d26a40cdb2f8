import branches { Node, Reference, Tree }
import ./paste { paste, pasted, report }
import ./sketch

// Pastes the node a, and lists the nodes that were reused, as in "g>x".
fn reused(source: Str, destination: Str) -> Text {
  copied = paste(source, "a", destination)
  copied.reused.map(id => "{id}>{copied.new_ids[id]}").join(" ")
}

test "an equal definition is reused, wherever it is and whatever it's called" {
  copied = paste("a bring:g keep:t g=fade( s=red t=blue )", "a", "d( x=fade( y=red z=blue ) )")
  expect sketch.show(copied.tree) == "d( x=fade( y=red z=blue ) ) 1 bring:x keep:z"
  expect copied.new_ids
    == Map<Text, Text>.of_pairs([("a", "1"), ("g", "x"), ("s", "y"), ("t", "z")])
  expect copied.reused == Set<Text>.of(["g", "s", "t"])
}

test "a definition that differs isn't reused, even if it has the same identifier" {
  destination = each(
    "g=blur( s=red t=blue )",
    "g=fade( s=red t=green )",
    "g=fade( t=blue s=red )",
    "g=fade( s=red )",
    "g=fade( s=red t=blue u=blue )",
    "g=fade( s=red( t=blue ) )",
    "g=fade( s=red t=blue keep: )",
  )
  expect reused("a bring:g g=fade( s=red t=blue )", destination) == ""
}

test "a selected node is copied even if the destination has its equal" {
  expect pasted("a=dot bring:a", "a", "x=dot bring:x") == "x=dot bring:x 1=dot bring:1"
}

test "twins that the destination lacks are both brought" {
  expect pasted("a bring:g bring:h g=red h=red", "a", "") == "1 bring:2 bring:3 2=red 3=red"
}

test "definitions are equal only if the ones that they use are" {
  source = "a bring:g g=fill bring:h h=red"
  expect reused(source, "x=fill bring:y y=red") == "g>x h>y"
  expect reused(source, "x=fill bring:y y=blue z=red") == "h>z"
  expect reused(source, "x=fill keep:y y=red") == "h>y"
  expect reused(source, "x=fill bring:h") == ""
}

test "a loop is reused whole or not at all" {
  source = "a bring:g g=p bring:h h=q bring:i i=r bring:g"
  expect reused(source, "y=q bring:z z=r bring:x x=p bring:y") == "g>x h>y i>z"
  expect reused(source, "y=q bring:z z=other bring:x x=p bring:y") == ""
  expect reused(source, "y=q bring:z z=r bring:y x=p bring:y") == ""
}

test "a loop of identical definitions equals a longer one, but not one that has an odd member" {
  source = "a bring:g g=bead bring:h h=bead bring:g"
  expect reused(source, "x=bead bring:y y=bead bring:z z=bead bring:x") == "g>x h>x"
  expect reused(source, "x=bead bring:y y=bead bring:z z=knot bring:x") == ""
  expect reused(source, "x=bead bring:y y=bead bring:z z=bead bring:z") == ""
}

test "a reference has to point at the same part of a definition, and not at one like it" {
  expect reused("a bring:g g=sum keep:s( s=cell t=cell )", "x=sum keep:z( y=cell z=cell )") == ""
  expect reused("a bring:g g=sum keep:s( s=cell t=cell )", "x=sum keep:y( y=cell z=cell )")
    == "g>x s>y t>z"

  source = "a bring:g bring:h g=sum keep:s h=row( s=cell t=cell )"
  expect reused(source, "w=sum keep:z x=row( y=cell z=cell )") == "h>x s>y t>z"
  expect reused("a bring:g g=sum bring:h( s=cell ) h=cell", "x=sum bring:y( y=cell )") == "h>y"
}

test "a kept reference has to name the same node" {
  expect reused("a bring:g g=rule keep:p p", "p q x=rule keep:q y=rule keep: z=rule keep:p")
    == "g>z"
}

test "a reference that would be cleared matches itself or an empty one" {
  source = "a bring:g g=rule clear:p p"
  expect reused(source, source) == "g>g"
  expect reused(source, "q x=rule clear:q y=rule clear:") == "g>y"
}

test "an equal may have some of the references that would be cleared, and lack others" {
  source = "a bring:g g=rule clear:p clear:q bring:h h=note clear:p p q"
  expect reused(source, "x=rule clear: clear:q bring:y y=note clear:p") == "g>x h>y"
  expect reused(source, "x=rule clear:p clear:q bring:y y=note clear:") == "g>x h>y"
  expect reused(source, "y=note clear: z=note clear:p") == "h>y"
  expect reused(source, "z=note clear:p y=note clear:") == "h>z"
}

test "a definition that leads back to the selection is copied, so that it follows the copy" {
  source = "a bring:g bring:i g=one bring:h h=two keep:a i=three"
  expect pasted(source, "a", source) == "{source} 1 bring:2 bring:i 2=one bring:3 3=two keep:1"
}

test "a definition that holds a selected branch can be reused whole" {
  source = "g=symbol( b=label keep:g ) a bring:g"
  expect pasted(source, "a b", source) == "{source} 1=label keep:g 2 bring:g"
}

test "a node that the copy goes into isn't reused" {
  source = "a=use bring:g g=group"
  expect pasted(source, "a", "x=group", :last_in("x")) == "x=group( 1=use bring:2 ) 2=group"
  expect pasted("a bring:g bring:h g=group h=red", "a", "x=group", definitions_in: "x")
    == "x=group( 2=group 3=red ) 1 bring:2 bring:3"
}

test "the node for definitions can be reused if nothing goes into it" {
  source = "d=styles( g=red ) a bring:d"
  expect pasted(source, "a", source, definitions_in: "d") == "{source} 1 bring:d"
}

test "a dangling reference in a reused definition is reported" {
  expect report(paste("a bring:g g=rule keep:p", "a", "x=rule keep:p")) == "x[0] p already_missing"
}

data Stroke { label: Text, width: F64 }

test "the caller can say which part of a value counts" {
  source = Tree<Int, Int, Stroke>.of([
    Node {
      id: 1,
      value: Stroke { label: "line", width: 0.0 },
      references: [Reference { kind: 0, target: 2 }],
    },
    Node { id: 2, value: Stroke { label: "thin", width: 0.5 } },
  ])
  destination =
    Tree<Int, Int, Stroke>.of([Node { id: 7, value: Stroke { label: "fine", width: 0.5 } }])
  copied = branches.duplicate_by(
    source,
    [1],
    destination,
    :last_in(none),
    none,
    _ => :bring,
    () => 8,
    stroke => stroke.width.bits(),
  )
  expect copied.new_ids == Map.of_pairs([(1, 8), (2, 7)])
}

test "a definition with the same identifier but another kind of reference isn't reused" {
  expect reused("a bring:g g=rule keep:p p", "g=rule clear:p p") == ""
}

test "two kinds of reference differ, even if they have the same policy" {
  policy = each("keep", "clear", "bring")
  name = each("g", "x")
  source = "a bring:g g=rule {policy}.one:p"
  expect reused(source, "{name}=rule {policy}.one:p") == "g>{name}"
  expect reused(source, "{name}=rule {policy}.other:p") == ""
}

test "a reference to part of a definition isn't matched by one to a lone node like that part" {
  expect reused("a bring:g bring:h g=sum keep:s h=row( s=cell )", "y=cell x=sum keep:y") == ""
}

test "a reference to another definition isn't matched by one to the equal's own root" {
  source = "a bring:g g=step bring:h h=step bring:g"
  expect reused(source, "x=step bring:x") == ""
  expect reused(source, "g=step bring:h h=step bring:g") == "g>g h>h"
}

test "a reference into a definition matches, even if its equal is inside another's" {
  source = "a bring:g bring:h bring:k g=sum keep:s h=row( s=cell ) k=box keep:t( r=row( t=cell ) )"
  expect reused(source, "x=sum keep:z w=box keep:z( y=row( z=cell ) )") == "g>x h>y s>z k>w r>y t>z"
}

test "a reference that would be cleared matches an empty one, even if it names part of an equal" {
  source = "a bring:g bring:h g=rule clear:z h=row keep:s( s=cell )"
  expect reused(source, "x=rule clear: y=row keep:z( z=cell )") == "g>x h>y s>z"
}

test "a definition that refers to itself doesn't answer for one that refers to its double" {
  source = "a bring:g bring:h g=bead bring:g h=bead bring:i i=bead bring:h"
  expect reused(source, "x=bead bring:y y=bead bring:x") == "h>x i>x"
  expect reused(source, "x=bead bring:x") == "g>x"
}
