// Draws identifiers from the caller's supply, without trusting them to be fresh.

import ./errors { CopyError }

// Returns a different identifier for each original, passing over those that are taken.
internal fn assign<Id: Key + Copy + Owned>(
  originals: Set<Id>,
  taken: Set<Id>,
  supply: fn() -> Id?,
) -> Map<Id, Id> fails CopyError<Id> {
  var new_ids = Map<Id, Id>(), offered = Set<Id>()
  for original in originals { new_ids[original] = next_free(edit offered, taken, supply) }

  new_ids
}

fn next_free<Id: Key + Copy + Owned>(
  edit offered: Set<Id>,
  taken: Set<Id>,
  supply: fn() -> Id?,
) -> Id fails CopyError<Id> {
  loop {
    id = supply() else fail :out_of_ids

    // If a repeat were passed over too, a supply that's stuck would keep us here forever.
    if not offered.add(id) { fail :repeated_id(id) }
    if not taken.has(id) { return id }
  }
}
