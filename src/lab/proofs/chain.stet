// Why the search in `check` reaches just the certificates that are in the chain.
part of chain

// Whether the set has each reference, and all that its own members cite.
spec fn is_closed(links: Set<Text>, state: State, references: [Reference]) -> Bool {
  references.all(it => links.has(it.certificate)) and every id in links {
    if state.certificates.row(id) is some(link) {
      link.references.all(it => links.has(it.certificate))
    }
  }
}

// The search misses nothing that's in the chain.
proof fn path_stays_in(links: Set<Text>, state: State, references: [Reference], path: [Text]) {
  require is_closed(links, state, references), is_path(state, references, path)
  claim links.has(path[path.size - 1])

  if path.size > 1 {
    path_stays_in(links, state, references, path[..path.size - 1])
  }
}

spec fn cites(state: State, id: Text, cited: Text) -> Bool {
  state.certificates.contents().get(id) is some(link)
    and link.references.any(it => it.certificate == cited)
}

// Whether each link is a reference, or is cited by an earlier link.
spec fn is_search(links: [Text], state: State, references: [Reference]) -> Bool {
  every at, id in links {
    references.any(it => it.certificate == id)
      or any earlier in 0..at { cites(state, links[earlier], id) }
  }
}

// Whether a path of at most `most` links leads from the references to this certificate.
spec fn has_path_to(state: State, references: [Reference], id: Text, most: Int) -> Bool {
  any path: [Text] {
    is_path(state, references, path) and path[path.size - 1] == id and path.size <= most
  }
}

// This shows the prover which path to try.
proof fn take_path(state: State, references: [Reference], path: [Text], most: Int) {
  require is_path(state, references, path), path.size <= most
  claim has_path_to(state, references, path[path.size - 1], most)
}

// The search finds nothing that's outside the chain.
proof fn search_finds_paths(links: [Text], state: State, references: [Reference], at: Int) {
  require 0 <= at < links.size, links.size <= Size.max_items(), is_search(links, state, references)
  claim has_path_to(state, references, links[at], at + 1)
  decreases at

  if links[..at].find_where(it => cites(state, it, links[at])) is some(earlier) {
    search_finds_paths(links, state, references, earlier)
    prove every path: [Text] {
      if is_path(state, references, path)
          and path[path.size - 1] == links[earlier]
          and path.size <= at {
        has_path_to(state, references, links[at], at + 1)
      }
    } by {
      take_path(state, references, path + [links[at]], at + 1)
    }
  } else {
    take_path(state, references, [links[at]], at + 1)
  }
}
