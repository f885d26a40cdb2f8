// Calls the package on sketches, with the fresh identifiers 1, 2, 3 and so on by default.
import branches { Copied, Place, Policy }
import ./ids { Counter }
import ./sketch

// In the tests, each kind of reference is named after its policy, as in "keep" or "keep.other".
pub fn as_named(kind: Text) -> Policy {
  Policy.from_name(kind.cut('.').0) else panic("no such policy")
}

pub fn paste(
  source: Str,
  selection: Str,
  destination: Str,
  place: Place<Text> = :last_in(none),
  definitions_in: Text? = none,
  first_id: Int = 1,
) -> Copied<Text, Text, Text> {
  var supply = Counter { first: first_id }
  selected: List<Text> = selection.words().map(word => "{word}")
  branches.duplicate(
    sketch.read(source),
    selected,
    sketch.read(destination),
    place,
    definitions_in,
    as_named,
    () => "{supply.next()}",
  )
}

pub fn pasted(
  source: Str,
  selection: Str,
  destination: Str,
  place: Place<Text> = :last_in(none),
  definitions_in: Text? = none,
) -> Text {
  sketch.show(paste(source, selection, destination, place, definitions_in).tree)
}

// Lists the loose references, as in "1[0] x cleared".
pub fn report(copied: Copied<Text, Text, Text>) -> Text {
  copied.loose.map(each => "{each.node}[{each.index}] {each.target} {each.reason.name}").join(", ")
}

// Lists the table by its old identifiers, as in "a>1 g>x".
pub fn entries(copied: Copied<Text, Text, Text>) -> Text {
  copied.new_ids.map((id, new_id) => "{id}>{new_id}").sorted().join(" ")
}
