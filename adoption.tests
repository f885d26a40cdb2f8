import ./demo/styles { name_of }
import ./tests/paste { as_named }
import ./tests/sketch

// Lists the counterparts, as in "g>x h>", where h has none. Only "Own" isn't `:use_theirs`.
fn adopted(source: Str, selection: Str, destination: Str) -> Text {
  counterparts = find_counterparts(
    sketch.read(source),
    sketch.words(selection),
    sketch.read(destination),
    as_named,
    name_of,
    name => if name == "Own" { :keep_both } else { :use_theirs },
  )
  counterparts.map((id, counterpart) => "{id}>{counterpart else ""}").sorted().join(" ")
}

test "a namesake has the same identifier, or else is the first in document order" {
  source = "a bring:g g='Ink: black'"
  expect adopted(source, "a", "x='Ink: red' g='Ink: blue'") == "g>g"
  expect adopted(source, "a", "g='Pen: red' d( x='Ink: red' ) y='Ink: black'") == "g>x"
  expect adopted(source, "a", "g='Pen: black'") == ""
}

test "a node with a named ancestor isn't a named definition, in either tree" {
  expect adopted("a bring:g g='Ink: black'", "a", "x='Pen:'( g='Ink: black' ) y='Ink: red'")
    == "g>y"
  expect adopted("a bring:g p='Pen:'( d( g='Ink: black' ) )", "a", "x='Ink: red'") == ""
}

test "a definition is only adopted if that's the choice, and something would bring it" {
  expect adopted("a bring:g g='Own: black'", "a", "x='Own: red'") == ""
  expect adopted("a keep:g clear:g b bring:g g='Ink: black'", "a", "x='Ink: red'") == ""
  expect adopted("a bring:h h='Own:' bring:g g='Ink: black'", "a", "x='Ink: red'") == "g>x"
  expect adopted("a bring:h h='Pen:' bring:g g='Ink: black'", "a", "x='Ink: red' y='Pen:'") == "h>y"
}

test "bringing a part adopts the whole, unless that part is selected" {
  source = "a bring:s g='Pen:'( s t )"
  expect adopted(source, "a", "x='Pen:'( y )") == "g>x s>y t>"
  expect adopted(source, "a s", "x='Pen:'( y )") == ""
}

test "one that's selected, or inside a larger one that's brought, isn't adopted" {
  expect adopted("a bring:g d( g='Ink:' )", each("a g", "a d"), "x='Ink:'") == ""
  expect adopted("a bring:g bring:h h bring:d d( g='Ink:' )", "a", "x='Ink:'") == ""
  expect adopted("a bring:g bring:d d( g='Pen:' bring:h ) h='Ink:'", "a", "x='Pen:' y='Ink:'")
    == "h>y"
}

test "a larger one isn't brought by an adopted definition inside it" {
  expect adopted("a bring:g d( g='Ink:' bring:d )", "a", "x='Ink:'") == "g>x"
}

test "children pair off by name and then by turn, at every level" {
  source = "a bring:g g='Pen:'( h='Tip:'( i j='Ball:' ) k l='Tip:' m='Tip:'( n ) o )"
  expect adopted(source, "a", "p='Pen:'( q r='Tip:'( s='Ball:' t ) u='Cap:' v='Tip:'( w ) )")
    == "g>p h>r i>t j>s k>q l>v m> n> o>"
}

test "a selected part keeps its turn among its siblings" {
  expect adopted("g='Pen:'( s bring:g( u ) t )", "s", "x='Pen:'( y( w ) z )") == "g>x t>z"
}

test "several definitions can adopt one namesake" {
  expect adopted("a bring:g bring:h g='Ink: red' h='Ink: blue'", "a", "x='Ink:'") == "g>x h>x"
}
