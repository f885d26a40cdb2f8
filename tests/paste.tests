// The kit for the example tests. It calls the package on sketches, and describes what comes back.
//
// The supply counts from `first_id`. That's 1 for sketches whose nodes are letters, and is usually
// 100 for those whose nodes are numbers, as all the ones with names are.
import branches { Choice, Copied, Place, Policy }
import /demo/styles { name_of, numbered, unnumbered }
import ./ids { Counter }
import ./sketch

pub type Pasted = Copied<Text, Text, Text>

// The tests of names usually paste the text of this article into this letter.
pub const article = "1='Ink: black' 2='Heading: bold' bring:1 3=text bring:2"
pub const letter = "10='Heading: light'"

// In the tests, each kind of reference is named after its policy, as in "keep" or "keep.other".
pub fn as_named(kind: Text) -> Policy {
  Policy.from_name(kind.cut('.').0) else panic("no such policy")
}

pub fn paste(
  source: Str,
  selection: Str,
  destination: Str,
  place: Place<Text> = :last_in(none),
  definitions_in: Text? = none,
  first_id: Int = 1,
) -> Pasted {
  var supply = Counter { first: first_id }
  branches.duplicate(
    sketch.read(source),
    sketch.words(selection),
    sketch.read(destination),
    place,
    definitions_in,
    as_named,
    () => "{supply.next()}",
  )
}

// Names are read, compared and changed as in README.md's example. So 'Heading: bold' has the name
// "Heading", and is renamed to 'Heading (2): bold'.
pub fn paste_named(
  source: Str,
  selection: Str,
  destination: Str,
  choice: pure fn(Text) -> Choice,
  place: Place<Text> = :last_in(none),
  definitions_in: Text? = none,
  first_id: Int = 100,
  keep_ids: Bool = false,
) -> Pasted {
  var supply = Counter { first: first_id }
  branches.duplicate_named(
    sketch.read(source),
    sketch.words(selection),
    sketch.read(destination),
    place,
    definitions_in,
    as_named,
    () => "{supply.next()}",
    unnumbered,
    name_of,
    choice,
    numbered,
    keep_ids,
  )
}

pub fn pasted(
  source: Str,
  selection: Str,
  destination: Str,
  place: Place<Text> = :last_in(none),
  definitions_in: Text? = none,
) -> Text {
  sketch.show(paste(source, selection, destination, place, definitions_in).tree)
}

// Lists the loose references, as in "1[0] x cleared".
pub fn report(copied: Pasted) -> Text {
  copied.loose.map(each => "{each.node}[{each.index}] {each.target} {each.reason.name}").join(", ")
}

// Lists the table by its old identifiers, as in "2>10 adopted, 3>100".
pub fn entries(copied: Pasted) -> Text {
  copied.new_ids.keys()
    .sorted()
    .map(id => {
      var entry = "{id}>{copied.new_ids[id]}"
      if copied.reused.has(id) { entry.add(" reused") }
      if copied.adopted.has(id) { entry.add(" adopted") }
      if copied.renamed.has(id) { entry.add(" renamed") }
      entry
    })
    .join(", ")
}
