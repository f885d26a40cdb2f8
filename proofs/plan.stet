// Why a plan's copies can be put in the destination.

part of plan

internal proof fn Plan.copies_fit<Id, Kind: Key + Copy + Owned, Value: Copy + Owned>(
  self,
  source: Tree<Id, Kind, Value>,
  destination: Tree<Id, Kind, Value>,
  new_ids: Map<Id, Id>,
  arrivals: Map<Id, Arrival<Id, Kind, Value>>,
  policy: pure fn(Kind) -> Policy,
) {
  require @has_places(source, destination)
  require every id, _ in @equals { new_ids.get(id) is some(equal) and destination.has(equal) }
  require every id in @originals {
    new_ids.get(id) is some(new_id) and not destination.has(new_id)
  }

  require every id in @originals { @has_copy(arrivals, id, source, new_ids, policy) }
  require every new_id, _ in arrivals {
    any id in @originals { new_ids.get(id) == new_id }
  }

  claim destination.has_room_for(arrivals)
  claim tree.form_no_loop(arrivals)

  // The originals of a loop would be a loop in the source.
  prove every ids: List<Id> {
    if every id in ids {
      arrivals.get(id)?.node.parent is some(parent) and ids.has(parent)
    } {
      ids.is_empty()
    }
  } by {
    originals = @originals.keys().filter(id => new_ids.get(id) is some(new_id) and ids.has(new_id))
    prove every id in ids { arrivals.has(id) and not destination.has(id) }
    prove every id in @originals { originals.has(id) == ids.has(new_ids[id]) }
    prove every id in originals {
      @originals.has(id)
        and arrivals.get(new_ids[id])?.node.parent is some(parent)
        and ids.has(parent)
    }

    prove every id in originals { not @gaps.has(id) }
    prove every id in originals {
      source.parent_of(id) is some(parent)
        and new_ids.get(parent) is some(new_id)
        and ids.has(new_id)
    }

    prove every id in originals {
      source.parent_of(id) is some(parent) and originals.has(parent)
    }

    source.loop_is_empty(originals)
    prove every id in ids { not arrivals.has(id) }
  }
}
