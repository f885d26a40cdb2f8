// What becomes of a copied node's references, and which are left without a target.

import ./tree { Node, Reference, Tree }

// What to do with a reference whose target wasn't selected. `keep` leaves it naming the same
// identifier, `clear` empties it, and `bring` takes the target and its descendants along as a
// definition. If the source has no such target to bring, the reference is kept.
pub type Policy = keep | clear | bring

// A `cleared` reference is now empty. A `missing` one names a node that isn't in the new tree, and
// so does one that's `already_missing`, which was at the destination before the copy. One that's
// `already_empty` is in a node that was reused, and has a target in that node's original. One with
// `no_counterpart` is now empty, since it led to a part that an adopted definition's namesake
// lacks.
pub type Reason = cleared | missing | already_missing | already_empty | no_counterpart

pub spec fn Reason.is_for_empty(self) -> Bool {
  self is :cleared | :already_empty | :no_counterpart
}

// `node` is in the new tree, and `index` is a position in its references. `target` is what that
// reference used to name, or what its original names.
pub data LooseReference<Id> { node: Id, index: Int, target: Id, reason: Reason }

// Whether a reference takes its target along. The keys of `counterparts` are the unselected nodes
// of adopted definitions, here and throughout.
pub spec fn is_brought<Id: Key + Copy + Owned, Kind: Key + Copy + Owned>(
  kind: Kind,
  target: Id,
  policy: pure fn(Kind) -> Policy,
  counterparts: Map<Id, Id?>,
) -> Bool {
  policy(kind) is :bring and not counterparts.has(target)
}

// Returns a reference as it should be in a copy.
internal fn redirect<Id: Key + Copy + Owned, Kind: Key + Copy + Owned>(
  reference: Reference<Id, Kind>,
  new_ids: Map<Id, Id>,
  counterparts: Map<Id, Id?>,
  policy: pure fn(Kind) -> Policy,
) -> Reference<Id, Kind> {
  target = reference.target else return reference
  if new_ids.get(target) is some(new_id) { return Reference { ..reference, target: new_id } }
  if counterparts.has(target) or policy(reference.kind) is :clear {
    Reference { ..reference, target: none }
  } else {
    reference
  }
}

// Lists the references that have no target in the new tree. `originals` are the nodes of `source`
// that were copied to it, and `reused` are those whose equals it already had.
internal fn find_loose<Id: Key + Copy + Owned, Kind: Key + Copy + Owned, Value: Copy + Owned>(
  source: Tree<Id, Kind, Value>,
  originals: Set<Id>,
  reused: Set<Id>,
  new_ids: Map<Id, Id>,
  counterparts: Map<Id, Id?>,
  new_tree: Tree<Id, Kind, Value>,
) -> List<LooseReference<Id>> {
  proved require have_arrived(source, originals, new_ids, new_tree)
  proved require have_arrived(source, reused, new_ids, new_tree)
  claim lists_dangling(result, new_tree)
  claim lists_emptied(result, source, originals, new_ids, new_tree)
  claim lists_emptied(result, source, reused, new_ids, new_tree)
  claim every each in result { is_loose(each, new_tree) }
  claim every each in result {
    if each.reason is :no_counterpart { counterparts.has(each.target) }
  }

  claim never panics

  cleared = find_emptied(source, originals, new_ids, new_tree, target => {
    if counterparts.has(target) { :no_counterpart } else { :cleared }
  })

  dangling = find_dangling(new_tree, Set.of(originals.map(original => new_ids[original])))

  // Several nodes may reuse the same one, and lose the same target.
  already_empty =
    Set.of(find_emptied(source, reused, new_ids, new_tree, _ => :already_empty)).into_list()
  cleared + dangling + already_empty
}

// Lists the references that name no node of the new tree, whose new nodes are `copies`.
fn find_dangling<Id: Key + Copy + Owned, Kind: Key + Copy + Owned, Value: Copy + Owned>(
  new_tree: Tree<Id, Kind, Value>,
  copies: Set<Id>,
) -> List<LooseReference<Id>> {
  claim lists_dangling(result, new_tree)
  claim every each in result { is_loose(each, new_tree) and not each.reason.is_for_empty() }
  claim never panics

  var loose = List<LooseReference<Id>>()
  for node, contents in new_tree.by_id {
    for index, reference in contents.references {
      if reference.target is some(target) and not new_tree.has(target) {
        reason: Reason = if copies.has(node) { :missing } else { :already_missing }
        loose.push(LooseReference { node, index, target, reason })
      }
    }
  }

  loose
}

// Lists the references that have a target in these nodes of `source`, and none in their entries.
fn find_emptied<Id: Key + Copy + Owned, Kind: Key + Copy + Owned, Value: Copy + Owned>(
  source: Tree<Id, Kind, Value>,
  ids: Set<Id>,
  new_ids: Map<Id, Id>,
  new_tree: Tree<Id, Kind, Value>,
  reason_for: pure fn(Id) -> Reason,
) -> List<LooseReference<Id>> {
  proved require have_arrived(source, ids, new_ids, new_tree)
  proved require every target: Id { reason_for(target).is_for_empty() }
  claim lists_emptied(result, source, ids, new_ids, new_tree)
  claim every each in result {
    is_loose(each, new_tree) and each.reason == reason_for(each.target)
  }

  claim never panics

  var loose = List<LooseReference<Id>>()
  for id in ids {
    node = new_ids[id]
    arrived = new_tree.by_id[node].references
    for index, reference in source.by_id[id].references {
      if reference.target is some(target) and arrived[index].target is none {
        loose.push(LooseReference { node, index, target, reason: reason_for(target) })
      }
    }
  }

  loose
}

internal spec fn lists_dangling<Id: Key + Copy + Owned, Kind: Key + Copy + Owned, Value: Copy + Owned>(
  loose: [LooseReference<Id>],
  new_tree: Tree<Id, Kind, Value>,
) -> Bool {
  every id, node in new_tree.by_id {
    every index, reference in node.references {
      if reference.target is some(target) and not new_tree.has(target) {
        lists(loose, id, index, target)
      }
    }
  }
}

internal spec fn lists_emptied<Id: Key + Copy + Owned, Kind: Key + Copy + Owned, Value: Copy + Owned>(
  loose: [LooseReference<Id>],
  source: Tree<Id, Kind, Value>,
  ids: Set<Id>,
  new_ids: Map<Id, Id>,
  new_tree: Tree<Id, Kind, Value>,
) -> Bool {
  every id in ids {
    if new_ids.get(id) is some(new_id)
        and source.by_id.get(id) is some(original)
        and new_tree.by_id.get(new_id) is some(node) {
      every index, before in original.references {
        if before.target is some(target) and node.references.get(index)?.target is none {
          lists(loose, new_id, index, target)
        }
      }
    }
  }
}

internal spec fn have_arrived<Id: Key + Copy + Owned, Kind: Key + Copy + Owned, Value: Copy + Owned>(
  source: Tree<Id, Kind, Value>,
  originals: Set<Id>,
  new_ids: Map<Id, Id>,
  new_tree: Tree<Id, Kind, Value>,
) -> Bool {
  every id in originals {
    new_ids.get(id) is some(new_id)
      and source.by_id.get(id) is some(original)
      and new_tree.by_id.get(new_id) is some(node)
      and node.references.size == original.references.size
  }
}

// Whether the selection leads to a node, through children and the references that are brought,
// without entering an adopted definition.
pub spec fn is_needed<Id: Key + Copy + Owned, Kind: Key + Copy + Owned, Value: Copy + Owned>(
  source: Tree<Id, Kind, Value>,
  selection: [Id],
  policy: pure fn(Kind) -> Policy,
  counterparts: Map<Id, Id?>,
  id: Id,
) -> Bool {
  source.leads_to(
    selection,
    id,
    (kind, next) => policy(kind) is :bring and not counterparts.has(next),
  )
}

// Whether a node has a reference to this target, of a kind that isn't cleared, and the target
// isn't in an adopted definition.
pub spec fn would_keep<Id: Key + Copy + Owned, Kind: Key + Copy + Owned, Value: Copy + Owned>(
  source: Tree<Id, Kind, Value>,
  id: Id,
  target: Id,
  policy: pure fn(Kind) -> Policy,
  counterparts: Map<Id, Id?>,
) -> Bool {
  opaque
  not counterparts.has(target)
    and source.by_id.get(id) is some(node)
    and any reference in node.references {
      reference.target == target and policy(reference.kind) is not :clear
    }
}

pub spec fn lists<Id: Key + Copy + Owned>(
  loose: [LooseReference<Id>],
  node: Id,
  index: Int,
  target: Id,
) -> Bool {
  any each in loose {
    each.node == node and each.index == index and each.target == target
  }
}

// A copy has its original's references, and each reference to a node in the table points
// at that node's entry. Any other is emptied if its kind is cleared or its target's definition is
// adopted, and is otherwise left as it was.
pub spec fn has_references_of<Id: Key + Copy + Owned, Kind: Key + Copy + Owned, Value: Copy + Owned>(
  node: Node<Id, Kind, Value>,
  original: Node<Id, Kind, Value>,
  new_ids: Map<Id, Id>,
  counterparts: Map<Id, Id?>,
  policy: pure fn(Kind) -> Policy,
) -> Bool {
  node.references.size == original.references.size and every index, before in original.references {
    node.references[index].kind == before.kind
      and node.references[index].target
        == if before.target is some(target) and new_ids.has(target) {
          new_ids.get(target)
        } else if policy(before.kind) is :clear
            or (before.target is some(part) and counterparts.has(part)) {
              none
            } else {
              before.target
            }
  }
}

// Whether a reported reference is there, and is empty or names a node that isn't.
pub spec fn is_loose<Id: Key + Copy + Owned, Kind: Key + Copy + Owned, Value: Copy + Owned>(
  each: LooseReference<Id>,
  tree: Tree<Id, Kind, Value>,
) -> Bool {
  tree.by_id.get(each.node) is some(node)
    and node.references.get(each.index) is some(reference)
    and if each.reason.is_for_empty() {
      reference.target is none
    } else {
      reference.target == each.target and not tree.has(each.target)
    }
}
