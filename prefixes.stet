// Gives a number to each run of features that some item's key starts with.
//
// Two items tie on their first n stages exactly when they have the same Prefix of length n, so the
// rest of the package compares Prefixes and never features. Items that tie also share the memory
// for those features, which matters when one is a file's whole contents.
//
// A function with a `proved require` is `internal`. If it were `pub`, every program that imports
// the package would have to prove that, and all the claims that it rests on.

// Stands for the first `length` features of a key.
pub data Prefix { id: Size, length: Size }

// Every key starts with this. It's always there, and is never released.
pub const empty = Prefix { id: 0, length: 0 }

// How a prefix is made: from the one before it, by adding a feature.
data Link<Feature: Key + Copy + Owned> { parent_id: Size, feature: Feature }

type Node<Feature: Key + Copy + Owned> { link: Link<Feature>, holders: Size }

// A proof's own lists have no limit on their items' sizes. In a record, these stay known to be
// Features, which matters when a Feature is itself a list or a text.
data Spelling<Feature: Key + Copy + Owned> { features: List<Feature> = [] }

pub type Prefixes<Feature: Key + Copy + Owned> {
  ids: Map<Link<Feature>, Size>,
  nodes: Map<Size, Node<Feature>>,
  next_id: Size,

  // The features that each number stands for, even once it has been freed.
  spellings: ProofOnly<List<Spelling<Feature>>> = proof_only([Spelling {}]),
}
  claim @spellings.size == @next_id and @next_id > 0 and @spellings[0].features.size == 0
  claim every link, id in @ids {
    link.parent_id < id < @spellings.size
      and @spellings[id].features == @spellings[link.parent_id].features + [link.feature]
  }
  claim every id, node in @nodes {
    id < @spellings.size and @spellings[id].features.last() == node.link.feature
  }

  // The two maps are each other's inverse, so a link has one number. Nothing is kept unless it's
  // held.
  claim every id, node in @nodes { @ids.get(node.link) == id and node.holders > 0 }
  claim every link, id in @ids { @nodes.get(id) is some(node) and node.link == link }

pub fn Prefixes.new() -> Prefixes<Feature> { Prefixes { ids: Map(), nodes: Map(), next_id: 1 } }

// Returns the prefix that is `parent` followed by `feature`. The caller holds it until `release`.
internal fn Prefixes.extend(edit self, parent: Prefix, take feature: Feature) -> Prefix {
  proved require @has_made(parent) and parent.length < Size.max_items()
  claim @has_made(result) and result.length == parent.length + 1
  claim @features(result) == (old self).features(parent) + [old feature]
  claim @keeps_all_of(old self) and @follows(result, parent)
  claim @changes_holders(result, 1, old self)

  link = Link { parent_id: parent.id, feature }
  length = parent.length + 1
  if @ids.get(link) is some(id) {
    @nodes[id].holders += 1
    return Prefix { id, length }
  }

  id = @next_id
  @next_id += 1
  @spellings = proof_only(
    @spellings + [Spelling { features: @spellings[parent.id].features + [link.feature] }]
  )
  @ids[link] = id
  @nodes[id] = Node { link, holders: 1 }
  Prefix { id, length }
}

// Returns each prefix of these features, from the empty one up, as if by a call of `extend` for
// each.
internal fn Prefixes.path_of(edit self, take features: List<Feature>) -> List<Prefix> {
  claim result.size == (old features).size + 1
  claim every length, prefix in result { prefix.length == length }
  claim @is_path(result)
    and @is_chain(result)
    and @features(result[result.size - 1]) == old features
  claim @keeps_all_of(old self) and @holds_once_more(result, old self)

  var path: List<Prefix> = [empty]
  for at, feature in take features {
    invariant path.size == at + 1 and every length, prefix in path { prefix.length == length }

    // The path so far stands for the features so far, and each of its prefixes is held once more.
    invariant @is_path(path) and @is_chain(path) and @features(path[at]) == (old features)[..at]
    invariant @keeps_all_of(old self) and @holds_once_more(path, old self)

    path.push(@extend(path[at], feature))
  }

  path
}

// Undoes one `extend`. A prefix that nobody holds is freed, and its number is never used again.
internal fn Prefixes.release(edit self, prefix: Prefix) {
  proved require @has_made(prefix)
  claim @keeps_all_of(old self) and @changes_holders(prefix, -1, old self)

  edit node = @nodes[prefix.id]
  node.holders -= 1
  if node.holders == 0 {
    @ids.swap_remove(node.link)
    @nodes.swap_remove(prefix.id)
  }
}

// Returns the feature that a held prefix ends with.
pub fn Prefixes.last_feature(self, prefix: Prefix) -> read Feature {
  claim @features(prefix).last() == result

  @nodes[prefix.id].link.feature
}

pub fn Prefixes.is_empty(self) -> Bool { @nodes.is_empty() and @ids.is_empty() }

// The features that a prefix stands for.
pub spec fn Prefixes.features(self, prefix: Prefix) -> [Feature] {
  if prefix.id < @spellings.size { @spellings[prefix.id].features } else { [] }
}

pub spec fn Prefixes.has_made(self, prefix: Prefix) -> Bool {
  prefix.id < @spellings.size and @spellings[prefix.id].features.size == prefix.length
}

// How many times `extend` has returned this prefix, less the times that it has been released.
pub spec fn Prefixes.holder_count(self, prefix: Prefix) -> Int {
  if @has_made(prefix) and @nodes.get(prefix.id) is some(node) { node.holders } else { 0 }
}

pub spec fn Prefixes.changes_holders(
  self,
  prefix: Prefix,
  change: Int,
  earlier: Prefixes<Feature>,
) -> Bool {
  every each: Prefix {
    @holder_count(each) == earlier.holder_count(each) + (if each == prefix { change } else { 0 })
  }
}

// Each prefix on the path has one more holder, apart from the empty one, and that's all.
pub spec fn Prefixes.holds_once_more(self, path: [Prefix], earlier: Prefixes<Feature>) -> Bool {
  every each: Prefix {
    @holder_count(each)
      == earlier.holder_count(each)
        + Int(1 <= each.length < path.size and path[each.length] == each)
  }
}

// The prefix was made from this parent, unless it has been freed.
pub spec fn Prefixes.follows(self, prefix: Prefix, parent: Prefix) -> Bool {
  if @nodes.get(prefix.id) is some(node) { node.link.parent_id == parent.id } else { true }
}

// Each prefix that had been made still stands for the same features, and none is made anew.
pub spec fn Prefixes.keeps_all_of(self, earlier: Prefixes<Feature>) -> Bool {
  earlier.spellings.is_prefix_of(@spellings) and every id, node in @nodes {
    id >= earlier.spellings.size or (earlier.nodes.get(id) is some(was) and was.link == node.link)
  }
}

// Each prefix in the list stands for the start of the last one.
pub spec fn Prefixes.is_path(self, path: [Prefix]) -> Bool {
  every prefix in path {
    @has_made(prefix) and @features(prefix).is_prefix_of(@features(path[path.size - 1]))
  }
}

// The list starts with the empty prefix, and each of the others was made from the one before it.
pub spec fn Prefixes.is_chain(self, path: [Prefix]) -> Bool {
  path.size >= 1
    and path[0] == empty
    and every at in 1..path.size { @follows(path[at], path[at - 1]) }
}

// Two held prefixes that were made from one parent, and stand for the same features, are one.
pub proof fn has_one_number<Feature: Key + Copy + Owned>(
  prefixes: Prefixes<Feature>,
  parent: Prefix,
  a: Prefix,
  b: Prefix,
) {
  require prefixes.holder_count(a) > 0 and prefixes.follows(a, parent)
  require prefixes.holder_count(b) > 0 and prefixes.follows(b, parent)
  require prefixes.features(a) == prefixes.features(b)
  claim a == b
}
