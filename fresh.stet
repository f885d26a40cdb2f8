// Draws identifiers from the caller's supply, without trusting them to be fresh.

import ./errors { CopyError }

// Returns a different identifier for each original, passing over those that are taken.
internal fn assign<Id: Key + Copy + Owned>(
  originals: Set<Id>,
  taken: Set<Id>,
  supply: fn() -> Id?,
) -> Map<Id, Id> fails CopyError<Id> {
  claim if succeeds {
    (every id: Id { result.has(id) == originals.has(id) })
      and (every _, new_id in result { not taken.has(new_id) })
      and is_one_to_one(result)
  }

  var new_ids = Map<Id, Id>(), offered = Set<Id>()
  for original in originals {
    invariant every _, new_id in new_ids { offered.has(new_id) and not taken.has(new_id) }

    new_ids[original] = next_free(edit offered, taken, supply)
  }

  new_ids
}

fn next_free<Id: Key + Copy + Owned>(
  edit offered: Set<Id>,
  taken: Set<Id>,
  supply: fn() -> Id?,
) -> Id fails CopyError<Id> {
  claim if succeeds {
    not taken.has(result) and not (old offered).has(result) and offered.has(result)
  }

  claim every id in old offered { offered.has(id) }

  loop {
    id = supply() else fail :out_of_ids

    // If a repeat were passed over too, a supply that's stuck would keep us here forever.
    if not offered.add(id) { fail :repeated_id(id) }
    if not taken.has(id) { return id }
  }
}

spec fn is_one_to_one<Id: Key + Copy + Owned>(table: Map<Id, Id>) -> Bool {
  every a, new_a in table {
    every b, new_b in table { a == b or new_a != new_b }
  }
}
