// What the ways to copy promise, and then the terms that it's stated in.

part of branches

// A call's arguments, apart from its functions. `destination` is as it was before the copy.
pub spec data Call<Id: Key + Copy + Owned, Kind: Key + Copy + Owned, Value: Copy + Owned> {
  source: Tree<Id, Kind, Value>,
  selection: List<Id>,
  destination: Tree<Id, Kind, Value>,
  place: Place<Id>,
  definitions_in: Id?,
  keep_ids: Bool,
  // Each unselected node of an adopted definition, and its counterpart if it has one. Only
  // `duplicate_named` adopts any.
  counterparts: Map<Id, Id?>,
}

pub spec fn Call.new(
  source: Tree<Id, Kind, Value>,
  selection: [Id],
  destination: Tree<Id, Kind, Value>,
  place: Place<Id>,
  definitions_in: Id?,
  keep_ids: Bool,
  counterparts: Map<Id, Id?>,
) -> Call<Id, Kind, Value> {
  Call { source, selection, destination, place, definitions_in, keep_ids, counterparts }
}

// What holds of every call that succeeds.
pub spec fn Copied.keeps_promises<Id, Kind, Value, Content: Key + Copy + Owned>(
  self,
  call: Call<Id, Kind, Value>,
  policy: pure fn(Kind) -> Policy,
  content: pure fn(Value) -> Content,
) -> Bool {
  Call { source, selection, destination, place, definitions_in, keep_ids, counterparts } = call
  refusals.has_no_mistake(source, selection, destination, place, definitions_in)
    and @is_complete(source, selection, policy, counterparts)
    and @has_only_needed(source, selection, policy, counterparts)
    and @is_faithful(source, policy, counterparts)
    and @copies_whole(source)
    and @adds_each_once(destination)
    and @has_right_parents(source, selection, destination, place, definitions_in)
    and @preserves(destination)
    and @keeps_children(destination)
    and @has_true_targets(source, destination, policy, counterparts)
    and @reuses_only_equals(source, selection, destination, policy, content, counterparts)
    and @reports_all(source)
    and @reports_only_loose(counterparts)
    and if keep_ids { @keeps_free_ids(destination) }
}

// Whether a call has the fault that it was refused for. That's never a name, which only
// `duplicate_named` refuses. The supply's faults are left to each call's own claims, since a spec
// function that takes a function can't ask what the supply gave.
pub spec fn Call.explains(self, problem: CopyError<Id>, policy: pure fn(Kind) -> Policy) -> Bool {
  Call { source, selection, destination, place, definitions_in, counterparts, .. } = self
  match problem {
    :not_in_source(_) | :not_in_destination(_) =>
      refusals.is_mistake(problem, source, selection, destination, place, definitions_in)
    :splits_definition(_, _) => refusals.has_no_mistake(
      source, selection, destination, place, definitions_in,
    ) and refusals.is_split(problem, source, selection, policy, counterparts)
    :repeated_id(_) | :out_of_ids => true
    :names_taken(_) | :cannot_rename(_) => false
  }
}

// Whether these identifiers really are in use, and the call may need more others than were offered.
pub spec fn Call.needs_more(
  self,
  in_use: Set<Id>,
  offers: Int,
  policy: pure fn(Kind) -> Policy,
) -> Bool {
  Call { source, selection, destination, keep_ids, counterparts, .. } = self
  refusals.are_in_use(in_use, source, selection, destination, policy, counterparts, keep_ids)
    and offers
      < refusals.count_needed(source, selection, destination, policy, counterparts, keep_ids)
}

pub spec fn Copied.is_copied_or_reused(self, id: Id) -> Bool {
  @new_ids.has(id) and not @adopted.has(id)
}

pub spec fn Copied.is_copied(self, id: Id) -> Bool {
  @is_copied_or_reused(id) and not @reused.has(id)
}

// Each selected node is copied, and so is all that a copied or reused node holds or brings, unless
// it's reused.
pub spec fn Copied.is_complete(
  self,
  source: Tree<Id, Kind, Value>,
  selection: [Id],
  policy: pure fn(Kind) -> Policy,
  counterparts: Map<Id, Id?>,
) -> Bool {
  opaque
  (every id in selection { @is_copied(id) }) and every id, _ in @new_ids {
    if @is_copied_or_reused(id) {
      (every child in source.children(id) { @is_copied_or_reused(child) })
        and source.by_id.get(id) is some(node)
        and every reference in node.references {
          if reference.target is some(target)
              and source.has(target)
              and references.is_brought(reference.kind, target, policy, counterparts) {
            @is_copied_or_reused(target)
          }
        }
    }
  }
}

// Each copied node is in the new tree under its new identifier, with its references redirected.
// It has the same value, unless it's listed as renamed.
pub spec fn Copied.is_faithful(
  self,
  source: Tree<Id, Kind, Value>,
  policy: pure fn(Kind) -> Policy,
  counterparts: Map<Id, Id?>,
) -> Bool {
  opaque
  every id, new_id in @new_ids {
    if @is_copied(id) {
      source.by_id.get(id) is some(original)
        and @tree.by_id.get(new_id) is some(node)
        and node.id == new_id
        and (@renamed.has(id) or identical(node.value, original.value))
        and references.has_references_of(node, original, @new_ids, counterparts, policy)
    }
  }
}

// The new nodes and the copied ones pair off, so nothing arrives twice or shares an identifier.
pub spec fn Copied.adds_each_once(self, destination: Tree<Id, Kind, Value>) -> Bool {
  opaque
  (every id, new_id in @new_ids {
    if @is_copied(id) { not destination.has(new_id) }
  })
    and (every a, new_a in @new_ids {
      every b, new_b in @new_ids {
        if @is_copied(a) and @is_copied(b) and new_a == new_b { a == b }
      }
    })
    and every new_id, _ in @tree.by_id {
      destination.has(new_id) or any id, entry in @new_ids { @is_copied(id) and entry == new_id }
    }
}

// A copy has its original's identifier just if the destination neither has it nor names it.
pub spec fn Copied.keeps_free_ids(self, destination: Tree<Id, Kind, Value>) -> Bool {
  opaque
  every id, new_id in @new_ids {
    if @is_copied(id) { (new_id == id) == not destination.mentions(id) }
  }
}

pub spec fn Copied.keeps_every_id(self) -> Bool {
  opaque
  every id, new_id in @new_ids {
    if @is_copied(id) { new_id == id }
  }
}

// Each of the destination's nodes is as it was, and none of their references gains a target.
pub spec fn Copied.preserves(self, destination: Tree<Id, Kind, Value>) -> Bool {
  opaque
  every id, node in destination.by_id {
    identical(@tree.by_id.get(id), some(node)) and every reference in node.references {
      if reference.target is some(target) { @tree.has(target) == destination.has(target) }
    }
  }
}

// Each reference that names no node of the new tree is reported. So is each that had a target in
// the source and is empty in its node's entry, whether that was copied or reused.
pub spec fn Copied.reports_all(self, source: Tree<Id, Kind, Value>) -> Bool {
  (every id, node in @tree.by_id {
    every index, reference in node.references {
      if reference.target is some(target) and not @tree.has(target) {
        references.lists(@loose, id, index, target)
      }
    }
  })
    and every id, new_id in @new_ids {
      if @is_copied_or_reused(id)
          and source.by_id.get(id) is some(original)
          and @tree.by_id.get(new_id) is some(node) {
        every index, before in original.references {
          if before.target is some(target) and node.references.get(index)?.target is none {
            references.lists(@loose, new_id, index, target)
          }
        }
      }
    }
}

// No reference that has a target is reported, and only one into an adopted definition is said to
// have no counterpart.
pub spec fn Copied.reports_only_loose(self, counterparts: Map<Id, Id?>) -> Bool {
  every each in @loose {
    references.is_loose(each, @tree)
      and if each.reason is :no_counterpart { counterparts.has(each.target) }
  }
}

// Each entry in the table is a node of the new tree, and a reference that's kept never lands
// on a new node.
pub spec fn Copied.has_true_targets(
  self,
  source: Tree<Id, Kind, Value>,
  destination: Tree<Id, Kind, Value>,
  policy: pure fn(Kind) -> Policy,
  counterparts: Map<Id, Id?>,
) -> Bool {
  opaque
  (every _, new_id in @new_ids { @tree.has(new_id) }) and every id, _ in @new_ids {
    if @is_copied(id) and source.by_id.get(id) is some(original) {
      every reference in original.references {
        if reference.target is some(target)
            and not @new_ids.has(target)
            and not counterparts.has(target)
            and policy(reference.kind) is not :clear {
          @tree.has(target) == destination.has(target)
        }
      }
    }
  }
}

// Nothing is copied or reused unless the selection leads to it, and not just through an adopted
// definition.
pub spec fn Copied.has_only_needed(
  self,
  source: Tree<Id, Kind, Value>,
  selection: [Id],
  policy: pure fn(Kind) -> Policy,
  counterparts: Map<Id, Id?>,
) -> Bool {
  opaque
  every id, _ in @new_ids {
    @adopted.has(id) or references.is_needed(source, selection, policy, counterparts, id)
  }
}

// A selected branch goes where the caller asked, and so does a definition. Any other copy goes
// under its parent's entry.
pub spec fn Copied.has_right_parents(
  self,
  source: Tree<Id, Kind, Value>,
  selection: [Id],
  destination: Tree<Id, Kind, Value>,
  place: Place<Id>,
  definitions_in: Id?,
) -> Bool {
  opaque
  every id, new_id in @new_ids {
    if @is_copied(id) {
      @tree.parent_of(new_id)
        == if source.is_outermost(selection, id) {
          destination.parent_at(id, place)
        } else if source.parent_of(id) is some(parent) and @is_copied_or_reused(parent) {
          @new_ids.get(parent)
        } else {
          definitions_in
        }
    }
  }
}

// Each child of a copied node is copied too, and goes under that node's copy.
pub spec fn Copied.copies_whole(self, source: Tree<Id, Kind, Value>) -> Bool {
  opaque
  every id, new_id in @new_ids {
    if @is_copied(id) {
      every child in source.children(id) {
        @is_copied(child) and @new_ids.get(child) is some(part) and @tree.parent_of(part) == new_id
      }
    }
  }
}

// Each node, and the top level, still has the children that it had, in the same order.
pub spec fn Copied.keeps_children(self, destination: Tree<Id, Kind, Value>) -> Bool {
  every parent: Id? {
    tree.keeps_order(@tree.children(parent), destination.children(parent))
  }
}

// Whatever is reused was at the destination, and is equal to its definition even after the copy.
pub spec fn Copied.reuses_only_equals<Id, Kind, Value, Content: Key + Copy + Owned>(
  self,
  source: Tree<Id, Kind, Value>,
  selection: [Id],
  destination: Tree<Id, Kind, Value>,
  policy: pure fn(Kind) -> Policy,
  content: pure fn(Value) -> Content,
  counterparts: Map<Id, Id?>,
) -> Bool {
  opaque
  reuse = Reuse { source, tree: @tree, new_ids: @new_ids, reused: @reused, counterparts }
  every id in @reused {
    @new_ids.get(id) is some(equal)
      and destination.has(equal)
      and reuse.is_right_at(id, selection, policy, content)
  }
}

// The nodes that have counterparts are listed as adopted, and the table gives those counterparts.
// No unselected node of an adopted definition is copied or reused.
pub spec fn Copied.adopts(self, counterparts: Map<Id, Id?>) -> Bool {
  (every id: Id { @adopted.has(id) == (counterparts.get(id) is some(some(_))) })
    and every id, counterpart in counterparts {
      @new_ids.get(id) == counterpart and not @reused.has(id)
    }
}

// Each node that's listed as renamed was copied, and its copy's value came from renaming its own.
pub spec fn Copied.renames_as_told<Id, Kind, Value, Name: Key + Copy + Owned>(
  self,
  source: Tree<Id, Kind, Value>,
  name_of: pure fn(Value) -> Name?,
  choice: pure fn(Name) -> Choice,
  rename: pure fn(Value, Int) -> Value,
) -> Bool {
  opaque
  every id in @renamed {
    @is_copied(id)
      and source.by_id.get(id) is some(original)
      and @tree.by_id.get(@new_ids[id]) is some(node)
      and names.is_renaming_of(node.value, original.value, name_of, choice, rename)
  }
}
