// A generic function is proved only for the types and closures that it's given, so these calls give
// it the most general ones: any policy for each kind, any supply, and any way to compare, name
// and rename values, whether or not identifiers are kept.
import ./branches { Choice, Copied, Place, Policy, Tree }

pub fn duplicate_any_by(
  source: Tree<Int, Int, Int>,
  selection: [Int],
  destination: Tree<Int, Int, Int>,
  place: Place<Int>,
  definitions_in: Int?,
  policies: Map<Int, Policy>,
  take supply: List<Int>,
  contents: Map<Int, Int>,
  keep_ids: Bool,
) -> Copied<Int, Int, Int> {
  claim never panics
  claim terminates

  branches.duplicate_by(
    source,
    selection,
    destination,
    place,
    definitions_in,
    kind => policies.get(kind) else :keep,
    () => supply.pop(),
    value => contents.get(value) else value,
    keep_ids,
  )
}

pub fn duplicate_any(
  source: Tree<Int, Int, Int>,
  selection: [Int],
  destination: Tree<Int, Int, Int>,
  place: Place<Int>,
  definitions_in: Int?,
  policies: Map<Int, Policy>,
  take supply: List<Int>,
  keep_ids: Bool,
) -> Copied<Int, Int, Int> {
  claim never panics
  claim terminates

  branches.duplicate(
    source,
    selection,
    destination,
    place,
    definitions_in,
    kind => policies.get(kind) else :keep,
    () => supply.pop(),
    keep_ids,
  )
}

pub fn duplicate_any_named(
  source: Tree<Int, Int, Int>,
  selection: [Int],
  destination: Tree<Int, Int, Int>,
  place: Place<Int>,
  definitions_in: Int?,
  policies: Map<Int, Policy>,
  take supply: List<Int>,
  contents: Map<Int, Int>,
  names: Map<Int, Int>,
  choices: Map<Int, Choice>,
  renamings: Map<(Int, Int), Int>,
  keep_ids: Bool,
) -> Copied<Int, Int, Int> {
  claim never panics
  claim terminates

  branches.duplicate_named(
    source,
    selection,
    destination,
    place,
    definitions_in,
    kind => policies.get(kind) else :keep,
    () => supply.pop(),
    value => contents.get(value) else value,
    value => names.get(value),
    name => choices.get(name) else :ask,
    (value, number) => renamings.get((value, number)) else value,
    keep_ids,
  )
}
