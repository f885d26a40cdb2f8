// Duplicates branches of a tree whose nodes refer to one another.
//
// The three calls share most of their claims, which are spelled out at the top of promises.stet.
// They differ in how values are compared, and in what they say about names. The last three claims
// of each are about its supply.

pub module

part promises, proofs/promises

import ./adoption { find_counterparts }
import ./clashes
import ./equality { Reuse }
import ./errors
import ./fresh
import ./names
import ./plan { Plan, make_plan }
import ./references { find_loose }
import ./refusals
import ./tree { Arrival }

pub type Tree<Id, Kind, Value> = tree.Tree<Id, Kind, Value>
pub type Node<Id, Kind, Value> = tree.Node<Id, Kind, Value>
pub type Reference<Id, Kind> = tree.Reference<Id, Kind>
pub type Place<Id> = tree.Place<Id>
pub type Policy = references.Policy
pub type Choice = names.Choice
pub type LooseReference<Id> = references.LooseReference<Id>
pub type Reason = references.Reason
pub type TreeError<Id> = errors.TreeError<Id>
pub type CopyError<Id> = errors.CopyError<Id>

pub data Copied<Id: Key + Copy + Owned, Kind: Key + Copy + Owned, Value: Copy + Owned> {
  tree: Tree<Id, Kind, Value>,
  // From each node's identifier in the source to the one in the new tree.
  new_ids: Map<Id, Id>,
  // The keys of `new_ids` that weren't copied, because the destination already had their equals.
  reused: Set<Id>,
  // Every reference that has been left without a target.
  loose: List<LooseReference<Id>>,
  // The keys of `new_ids` that weren't copied, because their definitions' namesakes were chosen.
  adopted: Set<Id> = Set(),
  // The keys of `new_ids` whose copies were given other names.
  renamed: Set<Id> = Set(),
}

// Copies the selected nodes and their descendants from `source` into `destination`, which can be
// the same tree. They keep the order that they have in the source. Definitions that are brought
// along go at the end of `definitions_in`, where none is the top level. The call is refused if one
// that has to be copied has a selected branch inside it.
//
// With `keep_ids`, a copy has its original's identifier, unless a node of the destination has it or
// a reference there names it. Only the other copies take theirs from `fresh_id`.
pub fn duplicate<Id: Key + Copy + Owned, Kind: Key + Copy + Owned, Value: Key + Copy + Owned>(
  source: Tree<Id, Kind, Value>,
  selection: [Id],
  take destination: Tree<Id, Kind, Value>,
  place: Place<Id>,
  definitions_in: Id?,
  policy: pure fn(Kind) -> Policy,
  fresh_id: fn() -> Id?,
  keep_ids: Bool = false,
) -> Copied<Id, Kind, Value> fails CopyError<Id> {
  spec call = Call(source, selection, old destination, place, definitions_in, keep_ids, Map())

  claim if succeeds { result.keeps_promises(call, policy, itself) }
  claim if succeeds { result.adopted.is_empty() and result.renamed.is_empty() }
  claim if fails problem { call.explains(problem, policy) }

  claim if succeeds and keep_ids and result.keeps_every_id() { fresh.is_untouched<Id>() }
  claim if fails :repeated_id(id) { fresh.times_offered(id) == 2 }
  claim if fails :out_of_ids {
    fresh.has_run_out<Id>()
      and any in_use: Set<Id> { call.needs_more(in_use, fresh.free_offers(in_use), policy) }
  }

  duplicate_by(
    source, selection, destination, place, definitions_in, policy, fresh_id, itself, keep_ids,
  )
}

fn itself<Value: Copy + Owned>(value: Value) -> Value { value }

// The same as `duplicate`, except that two values count as equal if their `content` is. That suits
// values that hold floats, or that have a part, such as a label, which shouldn't prevent reuse.
pub fn duplicate_by<Id: Key + Copy + Owned, Kind: Key + Copy + Owned, Value: Copy + Owned, Content: Key + Copy + Owned>(
  source: Tree<Id, Kind, Value>,
  selection: [Id],
  take destination: Tree<Id, Kind, Value>,
  place: Place<Id>,
  definitions_in: Id?,
  policy: pure fn(Kind) -> Policy,
  fresh_id: fn() -> Id?,
  content: pure fn(Value) -> Content,
  keep_ids: Bool = false,
) -> Copied<Id, Kind, Value> fails CopyError<Id> {
  spec call = Call(source, selection, old destination, place, definitions_in, keep_ids, Map())

  claim if succeeds { result.keeps_promises(call, policy, content) }
  claim if succeeds { result.adopted.is_empty() and result.renamed.is_empty() }
  claim if fails problem { call.explains(problem, policy) }

  claim if succeeds and keep_ids and result.keeps_every_id() { fresh.is_untouched<Id>() }
  claim if fails :repeated_id(id) { fresh.times_offered(id) == 2 }
  claim if fails :out_of_ids {
    fresh.has_run_out<Id>()
      and any in_use: Set<Id> { call.needs_more(in_use, fresh.free_offers(in_use), policy) }
  }

  duplicate_named(
    source,
    selection,
    destination,
    place,
    definitions_in,
    policy,
    fresh_id,
    content,
    no_name,
    _ => :keep_both,
    (value, _) => value,
    keep_ids,
  )
}

fn no_name<Value: Copy + Owned>(_value: Value) -> Int? { none }

// The same as `duplicate_by`, except that it settles clashes between named definitions, which are
// the nodes that have a name and no named ancestor.
//
// If one would be brought, and the choice for its name is `:use_theirs`, the destination's
// definition with that name is used instead. A copy whose name is taken is renamed with the first
// number from 2 that frees it, unless its choice is `:ask`, and then the call is refused.
pub fn duplicate_named<Id: Key + Copy + Owned, Kind: Key + Copy + Owned, Value: Copy + Owned, Content: Key + Copy + Owned, Name: Key + Copy + Owned>(
  source: Tree<Id, Kind, Value>,
  selection: [Id],
  take destination: Tree<Id, Kind, Value>,
  place: Place<Id>,
  definitions_in: Id?,
  policy: pure fn(Kind) -> Policy,
  fresh_id: fn() -> Id?,
  content: pure fn(Value) -> Content,
  name_of: pure fn(Value) -> Name?,
  choice: pure fn(Name) -> Choice,
  rename: pure fn(Value, Int) -> Value,
  keep_ids: Bool = false,
) -> Copied<Id, Kind, Value> fails CopyError<Id> {
  spec counterparts = find_counterparts(source, selection, old destination, policy, name_of, choice)
  spec call =
    Call(source, selection, old destination, place, definitions_in, keep_ids, counterparts)

  claim if succeeds { result.keeps_promises(call, policy, content) }
  claim if succeeds { names.adds_no_clash(result.tree, old destination, name_of) }
  claim if succeeds { result.renames_as_told(source, name_of, choice, rename) }
  claim if succeeds { result.adopts(counterparts) }
  claim if fails problem {
    call.explains(problem, policy) or refusals.is_for_names(problem, source, name_of, choice)
  }

  claim if succeeds and keep_ids and result.keeps_every_id() { fresh.is_untouched<Id>() }
  claim if fails :repeated_id(id) { fresh.times_offered(id) == 2 }
  claim if fails :out_of_ids {
    fresh.has_run_out<Id>()
      and any in_use: Set<Id> { call.needs_more(in_use, fresh.free_offers(in_use), policy) }
  }

  to_adopt = find_counterparts(source, selection, destination, policy, name_of, choice)
  decided =
    make_plan(source, selection, destination, place, definitions_in, policy, content, to_adopt)
  new_values = clashes.settle(decided, source, destination, name_of, choice, rename)
  new_ids = decided.choose_ids(source, selection, destination, policy, fresh_id, keep_ids)
  arrivals = decided.arrivals(source, new_ids, new_values, policy)

  spec given = Call(source, selection, destination, place, definitions_in, keep_ids, to_adopt)
  spec work = Work { call: given, decided, new_values, new_ids, arrivals }
  proof work.can_be_carried_out(policy, content)

  destination.insert_all(arrivals)
  (reused, renamed) = (Set.of(decided.equals.keys()), Set.of(new_values.keys()))
  proof work.entries_have_arrived(destination, reused, policy, content)
  loose = find_loose(source, decided.originals, reused, new_ids, to_adopt, destination)
  copied = Copied { tree: destination, new_ids, reused, loose, adopted: decided.adopted(), renamed }

  proof copied.promises_are_kept(work, policy, content)
  proof copied.names_are_right(work, policy, name_of, choice, rename)
  copied
}
