// Draws identifiers from the caller's supply, without trusting them to be fresh.

import ./errors { CopyError }

// Returns a different identifier for each original. Those in `same_ids` have their own, and the
// rest draw theirs, passing over those that are taken, which include all of `same_ids`.
internal fn assign<Id: Key + Copy + Owned>(
  originals: Set<Id>,
  same_ids: Set<Id>,
  taken: Set<Id>,
  supply: fn() -> Id?,
) -> Map<Id, Id> fails CopyError<Id> {
  proved require every id in same_ids { taken.has(id) }
  claim if succeeds {
    (every id: Id { result.has(id) == originals.has(id) })
      and (every id, new_id in result {
        if same_ids.has(id) { new_id == id } else { not taken.has(new_id) }
      })
      and is_one_to_one(result)
  }

  claim if fails problem { problem is :out_of_ids | :repeated_id(_) }
  claim if fails :repeated_id(id) { times_offered(id) == 2 }
  claim if fails :out_of_ids {
    has_run_out<Id>() and free_offers(taken) < count_drawing(originals.keys(), same_ids)
  }

  claim if every id in originals { same_ids.has(id) } { is_untouched<Id>() }
  claim terminates

  var new_ids = Map<Id, Id>(), offered = Set<Id>()
  for original in originals {
    invariant every id, new_id in new_ids {
      if same_ids.has(id) { new_id == id } else { offered.has(new_id) and not taken.has(new_id) }
    }

    invariant every id: Id { times_offered(id) == Int(offered.has(id)) }
    invariant free_offers(taken)
      == count_drawing(originals.keys()[..originals.size - _rest.size()], same_ids)

    new_ids[original] = if same_ids.has(original) {
      original
    } else {
      next_free(edit offered, taken, supply)
    }
  }

  new_ids
}

fn next_free<Id: Key + Copy + Owned>(
  edit offered: Set<Id>,
  taken: Set<Id>,
  supply: fn() -> Id?,
) -> Id fails CopyError<Id> {
  claim if succeeds {
    not taken.has(result) and not (old offered).has(result) and offered.has(result)
  }

  claim every id in old offered { offered.has(id) }

  claim if fails problem { problem is :out_of_ids | :repeated_id(_) }
  claim if fails :out_of_ids { has_run_out<Id>() }
  claim if fails :repeated_id(id) {
    times_offered(id) == 2 - Int((old offered).has(id))
  } else {
    free_offers(taken) == Int(succeeds) and every id: Id {
      times_offered(id) == Int(offered.has(id)) - Int((old offered).has(id))
    }
  }

  claim terminates

  loop {
    invariant free_offers(taken) == 0
    invariant every id: Id {
      times_offered(id) == Int(offered.has(id)) - Int((old offered).has(id))
    }

    decreases taken.keys().count(each => not offered.has(each))

    id = draw(supply) else fail :out_of_ids

    // If a repeat were passed over too, a supply that's stuck would keep us here forever.
    if not offered.add(id) { fail :repeated_id(id) }
    if not taken.has(id) { return id }
  }
}

// The supply is only called here, so that claims can say what it returned.
fn draw<Id: Key + Copy + Owned>(supply: fn() -> Id?) -> Id? { supply() }

pub spec fn is_untouched<Id: Key + Copy + Owned>() -> Bool { draw<Id> never called }

pub spec fn has_run_out<Id: Key + Copy + Owned>() -> Bool { draw<Id> returned none }

pub spec fn times_offered<Id: Key + Copy + Owned>(id: Id) -> Int {
  draw<Id>.calls.count(call => call.result is some(offer) and offer == id)
}

pub spec fn free_offers<Id: Key + Copy + Owned>(taken: Set<Id>) -> Int {
  draw<Id>.calls.count(call => call.result is some(some(id)) and not taken.has(id))
}

internal spec fn count_drawing<Id: Key + Copy + Owned>(ids: [Id], same_ids: Set<Id>) -> Int {
  ids.count(id => not same_ids.has(id))
}

spec fn is_one_to_one<Id: Key + Copy + Owned>(table: Map<Id, Id>) -> Bool {
  every a, new_a in table {
    every b, new_b in table { a == b or new_a != new_b }
  }
}
