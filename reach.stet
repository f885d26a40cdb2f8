// Finds the nodes that others lead to, downward and through references, or upward.

part of tree

// Returns the given nodes, and all that they lead to through children and through the references
// that should be followed, going by their kinds and targets.
internal fn Tree.reach(self, roots: [Id], should_follow: pure fn(Kind, Id) -> Bool) -> Set<Id> {
  proved require every id in roots { @has(id) }
  claim every id in result { @has(id) }
  claim every id in roots { result.has(id) }
  claim every id in result {
    every next: Id {
      if @is_step(id, next, should_follow) { result.has(next) }
    }
  }

  claim every id: Id { result.has(id) == @leads_to(roots, id, should_follow) }
  claim never panics
  claim terminates

  var found = Set.of(roots), done = 0
  while done < found.size {
    invariant every id in roots { found.has(id) }
    invariant every id in found { @has(id) and @leads_to(roots, id, should_follow) }
    invariant every at in 0..done {
      every next: Id {
        if @is_step(found.key_at(at), next, should_follow) { found.has(next) }
      }
    }

    decreases @by_id.size - done

    proof pigeonhole(found.keys(), each => each, @by_id.keys())
    id = copy found.key_at(done)
    prove every next: Id {
      if @is_step(id, next, should_follow) { @leads_to(roots, next, should_follow) }
    } by {
      unfold @leads_to(roots, id, should_follow)
      unfold @leads_to(roots, next, should_follow)
    }

    found.extend(@children(id))
    found.extend(@followed(id, should_follow))
    done += 1
  }

  prove @is_closed(roots, found.keys(), should_follow)
  prove every id: Id {
    if @leads_to(roots, id, should_follow) { found.has(id) }
  } by {
    unfold @leads_to(roots, id, should_follow)
  }

  found
}

// Returns the given nodes and all their descendants.
internal fn Tree.with_descendants(self, roots: [Id]) -> Set<Id> {
  proved require every id in roots { @has(id) }
  claim every id: Id { result.has(id) == @is_within(roots, id) }
  claim @are_branches(result) and every id in roots { result.has(id) }
  claim never panics
  claim terminates

  @reach(roots, (_, _) => false)
}

internal fn Tree.followed(self, id: Id, should_follow: pure fn(Kind, Id) -> Bool) -> List<Id> {
  proved require @has(id)
  claim every target: Id { result.has(target) == @follows(id, target, should_follow) }
  claim never panics

  @by_id[id].references.filter_map(reference => {
    if reference.target is some(target) and @has(target) and should_follow(reference.kind, target) {
      some(target)
    } else {
      none
    }
  })
}

internal spec fn Tree.follows(
  self,
  id: Id,
  target: Id,
  should_follow: pure fn(Kind, Id) -> Bool,
) -> Bool {
  opaque

  claim if result { @has(target) }

  @has(target) and @by_id.get(id) is some(node) and any reference in node.references {
    reference.target == target and should_follow(reference.kind, target)
  }
}

internal spec fn Tree.is_step(
  self,
  id: Id,
  next: Id,
  should_follow: pure fn(Kind, Id) -> Bool,
) -> Bool {
  @children(id).has(next) or @follows(id, next, should_follow)
}

internal spec fn Tree.is_closed(
  self,
  roots: [Id],
  ids: [Id],
  should_follow: pure fn(Kind, Id) -> Bool,
) -> Bool {
  (every id in roots { ids.has(id) }) and every id in ids {
    every next: Id {
      if @is_step(id, next, should_follow) { ids.has(next) }
    }
  }
}

// Whether no list can have the roots, and all that's one step from each of its nodes, without this
// node.
pub spec fn Tree.leads_to(
  self,
  roots: [Id],
  id: Id,
  should_follow: pure fn(Kind, Id) -> Bool,
) -> Bool {
  opaque
  every ids: List<Id> {
    if @is_closed(roots, ids, should_follow) { ids.has(id) }
  }
}

// Whether a node is one of these, or is below one.
pub spec fn Tree.is_within(self, roots: [Id], id: Id) -> Bool {
  @leads_to(roots, id, (_, _) => false)
}

// Whether a node is one of these, and isn't below another.
pub spec fn Tree.is_outermost(self, roots: [Id], id: Id) -> Bool {
  @is_within(roots, id) and not (@parent_of(id) is some(parent) and @is_within(roots, parent))
}

// Whether a node is one of the outermost in a set of whole branches.
internal fn Tree.is_root_of(self, id: Id, branches: Set<Id>) -> Bool {
  proved require @has(id)

  branches.has(id) and not (@by_id[id].parent is some(parent) and branches.has(parent))
}

// Returns the outermost node that holds this one, in a set of whole branches.
internal fn Tree.root_of(self, id: Id, branches: Set<Id>) -> Id {
  proved require branches.has(id), @are_branches(branches), @is_document_order(branches)
  claim @has(result) and @is_root_of(result, branches) and @is_within([result], id)
  claim never panics
  claim terminates

  var root = id
  while @by_id[root].parent is some(parent) and branches.has(parent) {
    invariant branches.has(root) and @is_within([root], id)
    decreases rank(branches, root)

    root = parent
  }

  root
}

// Returns the given nodes and all their ancestors. A none stands for the top level.
internal fn Tree.with_ancestors(self, ids: [Id?]) -> Set<Id> {
  proved require @has_each(ids)
  claim every each in ids {
    if each is some(id) { result.has(id) }
  }

  claim @has_ancestors(result, none)
  claim never panics
  claim terminates

  var found = Set<Id>()
  for at, start in ids {
    invariant every each in ids[..at] {
      if each is some(id) { found.has(id) }
    }

    spec before = found
    var next = start
    while next is some(id) and not found.has(id) {
      invariant @has_ancestors(found, next) and every each in before { found.has(each) }
      invariant next == start or (start is some(first) and found.has(first))
      invariant if next is some(each) { @has(each) }
      decreases @by_id.keys().count(each => not found.has(each))

      found.add(id)
      next = @by_id[id].parent
    }
  }

  found
}

// Whether a set has each of its nodes' parents, except perhaps for one.
internal spec fn Tree.has_ancestors(self, ids: Set<Id>, missing: Id?) -> Bool {
  every id in ids {
    if @parent_of(id) is some(parent) { ids.has(parent) or missing == parent }
  }
}

internal spec fn Tree.has_each(self, ids: [Id?]) -> Bool {
  every each in ids {
    if each is some(id) { @has(id) }
  }
}
