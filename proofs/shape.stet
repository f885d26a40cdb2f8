// Why two runs of nodes in document order have the same shape, if each node has as many children as
// the one at the same offset in the other.

part of tree

// The nodes of an order, counted from one of them.
internal spec data Stretch<Id: Key + Copy + Owned, Kind: Key + Copy + Owned, Value: Copy + Owned> {
  tree: Tree<Id, Kind, Value>,
  order: Set<Id>,
  start: Int,
}

internal spec fn Stretch.is_valid(self) -> Bool {
  @start >= 0 and @tree.are_branches(@order) and @tree.is_document_order(@order)
}

internal spec fn Stretch.id_at(self, offset: Int) -> Id? {
  if 0 <= @start + offset < @order.size { some(@order.key_at(@start + offset)) } else { none }
}

internal spec fn Stretch.offset_of(self, id: Id?) -> Int { rank(@order, id) - @start }

// Whether both have a node at this offset, and unless it's the first, it's the same child of the
// same parent.
internal spec fn Stretch.is_placed_as(self, other: Stretch<Id, Kind, Value>, offset: Int) -> Bool {
  @id_at(offset) is some(ours)
    and other.id_at(offset) is some(theirs)
    and if offset > 0 {
      @offset_of(@tree.parent_of(ours)) == other.offset_of(other.tree.parent_of(theirs))
        and @tree.sibling_index(ours) == other.tree.sibling_index(theirs)
    }
}

internal spec fn Stretch.branches_as(self, other: Stretch<Id, Kind, Value>, offset: Int) -> Bool {
  @is_placed_as(other, offset)
    and @tree.children(@id_at(offset)).size == other.tree.children(other.id_at(offset)).size
}

internal spec fn Stretch.is_shaped_as(self, other: Stretch<Id, Kind, Value>, size: Int) -> Bool {
  opaque
  every offset in 0..size { @branches_as(other, offset) }
}

internal proof fn Stretch.shape_at(self, other: Stretch<Id, Kind, Value>, size: Int, offset: Int) {
  require @is_shaped_as(other, size), 0 <= offset < size
  claim @branches_as(other, offset)
}

// If our branch goes on, so does the other, and in the same way.
internal proof fn Stretch.shape_goes_on(self, other: Stretch<Id, Kind, Value>, offset: Int) {
  require @is_valid(), other.is_valid(), @is_shaped_as(other, offset)
  require @id_at(offset) is some(id) and @offset_of(@tree.parent_of(id)) >= 0
  claim @is_placed_as(other, offset)

  if @id_at(offset) is some(ours) {
    @other_skips_nothing(other, offset, ours)
    if other.id_at(offset) is some(theirs) { other.other_skips_nothing(self, offset, theirs) }
  }
}

// The other has yet to reach the node that corresponds to our next one. So its own next node is
// that one, an older sibling of it, or a child of a later parent.
proof fn Stretch.other_skips_nothing(self, other: Stretch<Id, Kind, Value>, offset: Int, ours: Id) {
  require @is_valid(), other.is_valid(), @is_shaped_as(other, offset), @id_at(offset) == ours

  spec above = @offset_of(@tree.parent_of(ours))

  require above >= 0

  claim other.id_at(offset) is some(theirs)
    and other.offset_of(other.tree.parent_of(theirs)) >= above
    and if other.offset_of(other.tree.parent_of(theirs)) == above {
      other.tree.sibling_index(theirs) <= @tree.sibling_index(ours)
    }

  @tree.parent_is_first(@order, ours)
  @shape_at(other, offset, above)
  prove @id_at(above) == @tree.parent_of(ours)
  other.tree.children_are_numbered(other.id_at(above))
  awaited = other.tree.children(other.id_at(above))[@tree.sibling_index(ours)]
  prove other.order.has(awaited)
  prove other.offset_of(other.tree.parent_of(awaited)) == above
    and other.tree.sibling_index(awaited) == @tree.sibling_index(ours)
  other.tree.parent_is_first(other.order, awaited)
  prove other.offset_of(awaited) >= offset by {
    if other.offset_of(awaited) < offset {
      @shape_at(other, offset, other.offset_of(awaited))
      if @id_at(other.offset_of(awaited)) is some(earlier) {
        prove @tree.parent_of(earlier) == @tree.parent_of(ours)
        prove earlier == ours
      }
    }
  }

  if other.offset_of(awaited) > offset and other.id_at(offset) is some(next) {
    other.tree.precedes(other.order, next, awaited)
  }
}
