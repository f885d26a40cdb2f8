// Decides which nodes are copied, which are reused, and where the copies go.

part proofs/plan

import ./equality { Reuse }
import ./errors { CopyError }
import ./fresh
import ./references { Policy, has_references_of, is_brought, redirect }
import ./refusals { has_no_mistake, is_mistake, is_split }
import ./reuse { Matcher, has_all_children }
import ./tree { Arrival, Gap, Node, Place, Reference, Tree }

internal data Plan<Id: Key + Copy + Owned> {
  // The nodes to copy, in the order that they arrive.
  originals: Set<Id>,
  // From each node that's reused to its equal in the destination.
  equals: Map<Id, Id>,
  // From each unselected node of an adopted definition to its counterpart, if it has one.
  counterparts: Map<Id, Id?>,
  // Where each outermost branch goes. Any other node goes under its parent's copy.
  gaps: Map<Id, Gap<Id>>,
}

internal fn make_plan<Id: Key + Copy + Owned, Kind: Key + Copy + Owned, Value: Copy + Owned, Content: Key + Copy + Owned>(
  source: Tree<Id, Kind, Value>,
  selection: [Id],
  destination: Tree<Id, Kind, Value>,
  place: Place<Id>,
  definitions_in: Id?,
  policy: pure fn(Kind) -> Policy,
  content: pure fn(Value) -> Content,
  counterparts: Map<Id, Id?>,
) -> Plan<Id> fails CopyError<Id> {
  proved require every id, _ in counterparts {
    not references.is_needed(source, selection, policy, counterparts, id)
  }

  claim if succeeds {
    identical(result.counterparts, counterparts) and result.leaves_adopted()
  }

  claim if succeeds { result.has_all_needed(source, selection, policy) }
  claim if succeeds {
    result.reuses_only_equals(source, selection, destination, policy, content)
  }

  claim if succeeds {
    result.has_places(source, destination) and result.splits_nothing(source)
  }

  claim if succeeds {
    result.has_right_gaps(source, selection, destination, place, definitions_in)
  }

  claim if succeeds {
    every id, equal in result.equals { destination.has(equal) and not result.originals.has(id) }
  }

  claim if fails problem {
    is_mistake(problem, source, selection, destination, place, definitions_in)
      or (has_no_mistake(source, selection, destination, place, definitions_in)
        and is_split(problem, source, selection, policy, counterparts))
  }

  claim if succeeds {
    has_no_mistake(source, selection, destination, place, definitions_in)
  }

  claim never panics
  claim terminates

  if selection.first_where(id => not source.has(id)) is some(id) { fail :not_in_source(id) }
  selected = source.with_descendants(selection)
  needed = find_needed(source, selection, policy, counterparts)
  (gaps, branch_parents) = find_gaps(source, selected, needed, destination, place, definitions_in)
  prove has_no_mistake(source, selection, destination, place, definitions_in)
  var matcher = Matcher.new(source, selected, needed, counterparts, destination)
  matcher.find_twins(policy, content)
  equals = matcher.find_reusable(branch_parents, definitions_in, policy, content)

  decided = Plan { originals: find_originals(selected, needed, equals), equals, counterparts, gaps }
  prove decided.is_split_of(source, selected, needed)
  proof decided.gaps_are_right(
    source, selection, selected, needed, destination, place, definitions_in,
  )
  proof decided.reuse_is_right(
    matcher, selection, branch_parents, place, definitions_in, policy, content,
  )

  // The table gives a node one new identifier, so it can't arrive in its definition too.
  if decided.first_split(source) is some((parent, branch)) {
    fail :splits_definition(source.root_of(parent, needed), branch)
  }

  decided
}

// Finds the first branch that goes in a gap although its parent is copied, as (parent, branch).
fn Plan.first_split<Id, Kind: Key + Copy + Owned, Value: Copy + Owned>(
  self,
  source: Tree<Id, Kind, Value>,
) -> (Id, Id)? {
  proved require every id in @originals { source.has(id) }
  claim if result is some((parent, branch)) {
    @originals.has(branch)
      and @gaps.has(branch)
      and source.parent_of(branch) == parent
      and @originals.has(parent)
  } else {
    @splits_nothing(source)
  }

  claim never panics

  for id in @originals {
    if @gaps.has(id) and source.by_id[id].parent is some(parent) and @originals.has(parent) {
      return (parent, id)
    }
  }

  none
}

// Returns the selected branches and the definitions that they bring, in document order.
fn find_needed<Id: Key + Copy + Owned, Kind: Key + Copy + Owned, Value: Copy + Owned>(
  source: Tree<Id, Kind, Value>,
  selection: [Id],
  policy: pure fn(Kind) -> Policy,
  counterparts: Map<Id, Id?>,
) -> Set<Id> {
  proved require every id in selection { source.has(id) }
  claim every id: Id {
    result.has(id) == references.is_needed(source, selection, policy, counterparts, id)
  }

  claim every id: Id {
    if source.is_within(selection, id) { result.has(id) }
  }

  claim source.are_branches(result) and source.is_document_order(result)
  claim has_all_brought(result, source, policy, counterparts)
  claim never panics
  claim terminates

  reached =
    source.reach(selection, (kind, next) => policy(kind) is :bring and not counterparts.has(next))
  needed = source.in_order(reached)

  prove every id in needed {
    every reference in source.by_id[id].references {
      if reference.target is some(target)
          and source.has(target)
          and is_brought(reference.kind, target, policy, counterparts) {
        source.is_step(
          id,
          target,
          (kind, next) => policy(kind) is :bring and not counterparts.has(next),
        )
      }
    }
  }

  needed
}

// The selection goes first, so that a definition can't come between it and its place.
fn find_originals<Id: Key + Copy + Owned>(
  selected: Set<Id>,
  needed: Set<Id>,
  equals: Map<Id, Id>,
) -> Set<Id> {
  claim every id: Id {
    result.has(id) == (needed.has(id) and (selected.has(id) or not equals.has(id)))
  }

  needed.filter(id => selected.has(id)).union(needed.filter(id => not equals.has(id)))
}

// Returns the gap for each outermost branch, and the parents that the selected ones go under.
fn find_gaps<Id: Key + Copy + Owned, Kind: Key + Copy + Owned, Value: Copy + Owned>(
  source: Tree<Id, Kind, Value>,
  selected: Set<Id>,
  needed: Set<Id>,
  destination: Tree<Id, Kind, Value>,
  place: Place<Id>,
  definitions_in: Id?,
) -> (Map<Id, Gap<Id>>, List<Id?>) fails CopyError<Id> {
  proved require every id in needed { source.has(id) }
  claim if succeeds {
    are_gaps_for(result.0, source, selected, needed, destination, place, definitions_in)
  }

  claim if succeeds {
    every id in needed {
      if source.is_root_of(id, selected) { result.1.has(destination.parent_at(id, place)) }
    }
  }

  claim if fails problem {
    problem is :not_in_destination(id)
      and not destination.has(id)
      and (definitions_in == id or any root in needed {
        source.is_root_of(root, selected) and place.anchor(root) == id
      })
  }

  claim if succeeds {
    (if definitions_in is some(id) { destination.has(id) }) and every root in needed {
      if source.is_root_of(root, selected) and place.anchor(root) is some(id) {
        destination.has(id)
      }
    }
  }

  claim never panics

  claim if succeeds { destination.has_each(result.1) }

  definitions_gap = destination.gap_at_end(definitions_in)
  var gaps = Map<Id, Gap<Id>>(), branch_parents = List<Id?>()
  for id in needed {
    invariant every done in needed {
      if not _rest.has(done) and source.is_root_of(done, selected) {
        branch_parents.has(destination.parent_at(done, place))
      }
    }

    invariant every root in needed {
      if not _rest.has(root)
          and source.is_root_of(root, selected)
          and place.anchor(root) is some(anchor) {
        destination.has(anchor)
      }
    }

    invariant destination.has_each(branch_parents)
    invariant every _, gap in gaps { destination.has_gap(gap) }
    invariant every done in needed {
      if _rest.has(done) {
        not gaps.has(done)
      } else {
        is_gap_for(
          gaps.get(done),
          done,
          source,
          selected,
          needed,
          destination,
          place,
          definitions_in,
        )
      }
    }

    if source.is_root_of(id, selected) {
      gaps[id] = destination.gap_for(id, place)
      branch_parents.push(gaps[id].parent)
    } else if source.is_root_of(id, needed) {
      gaps[id] = definitions_gap
    }
  }

  (gaps, branch_parents)
}

internal fn Plan.has(self, id: Id) -> Bool { @originals.has(id) or @equals.has(id) }

// Returns the nodes that have counterparts.
internal fn Plan.adopted(self) -> Set<Id> {
  claim every id: Id { result.has(id) == (@counterparts.get(id) is some(some(_))) }

  Set.of(@counterparts.filter((_, counterpart) => counterpart is not none).keys())
}

// Returns the table from old identifiers to new ones. Only the claims read the selection.
internal fn Plan.choose_ids<Id, Kind: Key + Copy + Owned, Value: Copy + Owned>(
  self,
  source: Tree<Id, Kind, Value>,
  _selection: [Id],
  destination: Tree<Id, Kind, Value>,
  policy: pure fn(Kind) -> Policy,
  fresh_id: fn() -> Id?,
  keep_ids: Bool,
) -> Map<Id, Id> fails CopyError<Id> {
  proved require every id in @originals { source.has(id) and not @equals.has(id) }
  proved require @leaves_adopted(), @has_all_needed(source, _selection, policy)
  claim if succeeds { @is_named_by(result) and @keeps_apart(result) }
  claim if succeeds { @has_free_ids(result, source, destination, policy, keep_ids) }
  claim if succeeds and keep_ids and @has_same_ids(result) { fresh.is_untouched<Id>() }
  claim if fails problem { problem is :out_of_ids | :repeated_id(_) }
  claim if fails :repeated_id(id) { fresh.times_offered(id) == 2 }
  claim if fails :out_of_ids {
    fresh.has_run_out<Id>() and any in_use: Set<Id> {
      refusals.are_in_use(in_use, source, _selection, destination, policy, @counterparts, keep_ids)
        and fresh.free_offers(in_use)
          < refusals.count_needed(source, _selection, destination, policy, @counterparts, keep_ids)
    }
  }

  var taken = @taken_ids(source, destination, policy)
  same_ids = if keep_ids { @originals.difference(taken) } else { Set<Id>() }
  taken.add_all(same_ids)
  proof @asks_for_no_more(same_ids, taken, source, _selection, destination, policy, keep_ids)
  @assign_ids(same_ids, taken, fresh_id)
}

// Returns the identifiers that a new node mustn't have. They include those that dangling references
// name, since the node would become their target by accident. One that's cleared names nothing.
fn Plan.taken_ids<Id, Kind: Key + Copy + Owned, Value: Copy + Owned>(
  self,
  source: Tree<Id, Kind, Value>,
  destination: Tree<Id, Kind, Value>,
  policy: pure fn(Kind) -> Policy,
) -> Set<Id> {
  proved require every id in @originals { source.has(id) }
  claim every id: Id { result.has(id) == @is_taken(id, source, destination, policy) }
  claim never panics

  var taken = Set<Id>()
  for id, node in destination.by_id {
    invariant every each: Id {
      taken.has(each) == any done, before in destination.by_id {
        not _rest.has(done) and (done == each or before.names(each))
      }
    }

    taken.add(id)
    taken.extend(node.targets())
  }

  for id in @originals {
    invariant every each: Id {
      taken.has(each)
        == (destination.mentions(each)
          or (not @has(each) and any done in @originals {
            not _rest.has(done) and references.would_keep(source, done, each, policy, @counterparts)
          }))
    }

    taken.extend(@kept_targets(source, id, policy))
  }

  taken
}

// Returns the targets that a node's copy will name by the same identifiers.
fn Plan.kept_targets<Id, Kind: Key + Copy + Owned, Value: Copy + Owned>(
  self,
  source: Tree<Id, Kind, Value>,
  id: Id,
  policy: pure fn(Kind) -> Policy,
) -> List<Id> {
  proved require source.has(id)
  claim every target: Id {
    result.has(target)
      == (not @has(target) and references.would_keep(source, id, target, policy, @counterparts))
  }

  claim never panics

  source.by_id[id].references.filter_map(reference => {
    target = try reference.target
    if @has(target) or @counterparts.has(target) or policy(reference.kind) is :clear {
      none
    } else {
      some(target)
    }
  })
}

// Fills in the table. The copies of `same_ids` have their originals' identifiers.
fn Plan.assign_ids(self, same_ids: Set<Id>, taken: Set<Id>, fresh_id: fn() -> Id?) -> Map<Id, Id>
    fails CopyError<Id> {
  proved require every id in @originals { not @equals.has(id) }
  proved require @leaves_adopted(), every id in same_ids { taken.has(id) }
  claim if succeeds { @is_named_by(result) and @keeps_apart(result) }
  claim if succeeds {
    every id in @originals {
      result.get(id) is some(new_id)
        and if same_ids.has(id) { new_id == id } else { not taken.has(new_id) }
    }
  }

  claim if fails problem { problem is :out_of_ids | :repeated_id(_) }
  claim if fails :repeated_id(id) { fresh.times_offered(id) == 2 }
  claim if fails :out_of_ids {
    fresh.has_run_out<Id>()
      and fresh.free_offers(taken) < fresh.count_drawing(@originals.keys(), same_ids)
  }

  claim if every id in @originals { same_ids.has(id) } { fresh.is_untouched<Id>() }

  var new_ids = fresh.assign(@originals, same_ids, taken, fresh_id)
  spec drawn = new_ids
  for id, equal in @equals {
    invariant every each: Id {
      new_ids.get(each)
        == if @equals.has(each) and not _rest.has(each) {
          @equals.get(each)
        } else {
          drawn.get(each)
        }
    }

    new_ids[id] = equal
  }

  spec unadopted = new_ids
  for id, counterpart in @counterparts {
    invariant every each: Id {
      new_ids.get(each)
        == if @counterparts.get(each) is some(some(entry)) and not _rest.has(each) {
          some(entry)
        } else {
          unadopted.get(each)
        }
    }

    if counterpart is some(theirs) { new_ids[id] = theirs }
  }

  new_ids
}

// Makes the copies, keyed by their new identifiers. `new_values` is for those that are renamed.
internal fn Plan.arrivals<Id, Kind: Key + Copy + Owned, Value: Copy + Owned>(
  self,
  source: Tree<Id, Kind, Value>,
  new_ids: Map<Id, Id>,
  new_values: Map<Id, Value>,
  policy: pure fn(Kind) -> Policy,
) -> Map<Id, Arrival<Id, Kind, Value>> {
  proved require @is_named_by(new_ids), @has_parents(source)
  proved require @keeps_apart(new_ids)
  claim @has_copies(result, source, new_ids, new_values, policy)
  claim never panics

  var arrivals = Map<Id, Arrival<Id, Kind, Value>>()
  for id in @originals {
    invariant every done in @originals {
      _rest.has(done) or @has_copy(arrivals, done, source, new_ids, new_values, policy)
    }

    invariant every new_id, _ in arrivals {
      any done in @originals { new_ids.get(done) == new_id }
    }

    original = source.by_id[id]
    gap = @gaps.get(id)
      else Gap { parent: original.parent.map(parent => new_ids[parent]), after: none }
    node = Node {
      id: new_ids[id],
      parent: gap.parent,
      value: new_values.get(id) else original.value,
      references: original.references.map(
        reference => redirect(reference, new_ids, @counterparts, policy)
      ),
    }

    prove has_references_of(node, original, new_ids, @counterparts, policy)
    arrivals[node.id] = Arrival { node, after: gap.after }
  }

  arrivals
}
