// What it means for a definition to be equal to the branch that's reused for it. Only claims use
// this, and it knows nothing of how equals are found.

import ./references { Policy }
import ./tree { Tree }

// `tree` is the new tree, and `new_ids` is the table.
pub spec data Reuse<Id: Key + Copy + Owned, Kind: Key + Copy + Owned, Value: Copy + Owned> {
  source: Tree<Id, Kind, Value>,
  tree: Tree<Id, Kind, Value>,
  new_ids: Map<Id, Id>,
  reused: Set<Id>,
  counterparts: Map<Id, Id?>,
}

pub spec fn Reuse.is_copied_or_reused(self, id: Id) -> Bool {
  @new_ids.has(id) and not @counterparts.has(id)
}

// Whether nothing within this many steps tells a node of the source from one of the new tree. A
// step goes to a child, or to a target or a parent that's copied or reused.
pub spec fn Reuse.are_alike<Id, Kind, Value, Content: Key + Copy + Owned>(
  self,
  ours: Id,
  theirs: Id,
  steps: Int,
  policy: pure fn(Kind) -> Policy,
  content: pure fn(Value) -> Content,
) -> Bool {
  opaque

  decreases steps

  if steps <= 0 { return true }
  @source.by_id.get(ours) is some(our_node)
    and @tree.by_id.get(theirs) is some(their_node)
    and content(our_node.value) == content(their_node.value)
    and @source.children(ours).size == @tree.children(theirs).size
    and our_node.references.size == their_node.references.size
    and (every at, child in @source.children(ours) {
      @are_alike(child, @tree.children(theirs)[at], steps - 1, policy, content)
    })
    and (every index, reference in our_node.references {
      other = their_node.references[index]
      reference.kind == other.kind
        and if reference.target is some(part) and @counterparts.get(part) is some(exact) {
          other.target == exact
        } else if reference.target is some(target) and @new_ids.has(target) {
          other.target is some(their_target)
            and @are_alike(target, their_target, steps - 1, policy, content)
        } else {
          other.target == reference.target
            or (other.target is none and policy(reference.kind) is :clear)
        }
    })
    and if our_node.parent is some(parent) and @is_copied_or_reused(parent) {
      their_node.parent is some(their_parent)
        and @tree.children(their_parent).get(@source.sibling_index(ours)) == theirs
        and @are_alike(parent, their_parent, steps - 1, policy, content)
    }
}

// A definition is reused whole, apart from any selected branch in it, and each of its nodes has the
// same place in the equal.
pub spec fn Reuse.is_whole_at(self, ours: Id, theirs: Id, selection: [Id]) -> Bool {
  opaque
  not @source.is_within(selection, ours)
    and (if @source.parent_of(ours) is some(parent) and @is_copied_or_reused(parent) {
      @reused.has(parent)
    })
    and every at, child in @source.children(ours) {
      @source.is_within(selection, child)
        or (@reused.has(child) and @new_ids.get(child) == @tree.children(theirs).get(at))
    }
}

// A reference that stays in a definition lands on its target's own entry, and not on one like it.
pub spec fn Reuse.stays_inside_at(self, ours: Id, theirs: Id) -> Bool {
  opaque
  @source.by_id.get(ours) is some(our_node)
    and @tree.by_id.get(theirs) is some(their_node)
    and every root in @reused {
      every index, reference in our_node.references {
        if reference.target is some(target)
            and @reused.has(target)
            and @source.is_within([root], ours)
            and @source.is_within([root], target) {
          their_node.references.get(index)?.target == @new_ids.get(target)
        }
      }
    }
}

pub spec fn Reuse.is_right_at<Id, Kind, Value, Content: Key + Copy + Owned>(
  self,
  ours: Id,
  selection: [Id],
  policy: pure fn(Kind) -> Policy,
  content: pure fn(Value) -> Content,
) -> Bool {
  opaque
  @new_ids.get(ours) is some(theirs)
    and @is_whole_at(ours, theirs, selection)
    and @stays_inside_at(ours, theirs)
    and every steps: Int { @are_alike(ours, theirs, steps, policy, content) }
}
