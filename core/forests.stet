// Nests the connected pieces of some members, as the bonds between them are added from the
// strongest down. A community's members are nodes, and a circle's are links.
import parallel

pub type Member = u32

// What holds two members together. In a list of these, the near members are close to each other, so
// only the far ones are prefetched.
pub trait Bond {
  near(self) -> Member
  far(self) -> Member
}

// Groups are numbered as they're found, so a parent's number is larger than its children's.
pub type GroupNumber = u32

pub const no_group: GroupNumber = 0xffff_ffff

// Each group's strength, and the next group out.
pub type Lineage {
  pub readonly strengths: List<u32> = [],
  pub readonly parents: List<GroupNumber?> = [],
} where strengths.size == parents.size

// Returns the next group out, which the caller knows there is.
pub inline fn Lineage.parent_of(self, group: GroupNumber) -> GroupNumber {
  require @parents.get(group) is some(some(parent)) and parent > group

  @parents[group] else never
}

inline fn Lineage.add_group(edit self, strength: u32) -> GroupNumber {
  @strengths.push(strength)
  @parents.push(none)
  GroupNumber(@parents.size - 1)
}

pub type Forest {
  pub readonly lineage: Lineage = Lineage {},
  pub readonly homes: List<GroupNumber>,  // The tightest group that each member is in.

  // The connected pieces so far, as a union-find, and the loosest group of each piece's leader.
  leaders: List<Member>,
  outermost: List<GroupNumber>,
}
  where homes.size == leaders.size,
    outermost.size == leaders.size,
    every member in 0..leaders.size { leaders[member] <= member }

pub fn Forest.new(member_count: Size) -> Forest {
  require member_count < 1 << 32

  Forest {
    homes: List.filled(member_count, no_group),
    leaders: List.filled_by(member_count, member => Member(member)),
    outermost: List.filled(member_count, no_group),
  }
}

// Frees all that's kept for each member.
pub fn Forest.into_lineage(take self) -> Lineage { take @lineage }

// Adds all the bonds of one strength. Each piece that gains a bond becomes a new group.
//
// Most bonds change nothing. So they're taken in waves, and all cores pick out the few that may.
pub fn Forest.add_level<B: Bond + Plain>(
  edit self,
  strength: u32,
  pieces: [[B]],
  batch_size: Size,
) {
  var absorbed = List<(GroupNumber, Member)>(), added = List<B>(), done: Size = 0
  while done < pieces.size {
    wave = first_wave(pieces[done..], batch_size * min(1 + done / 4, 8))
    for bonds in parallel.map(wave, piece => @bonds_that_matter(piece)) {
      for at, bond in bonds {
        if bonds.get(at + 16) is some(soon) { @leaders.prefetch(soon.far()) }
        @join(bond, edit absorbed)
      }

      added.extend(bonds)
    }

    done += wave.size
  }

  for at, bond in added {
    if added.get(at + 16) is some(soon) { @homes.prefetch(soon.far()) }
    leader = @leader(bond.near())
    if @outermost[leader] == no_group { @outermost[leader] = @lineage.add_group(strength) }

    for member in [bond.near(), bond.far()] {
      @homes[member] = min(@homes[member], @outermost[leader])
    }
  }

  for (group, member) in absorbed {
    leader = @leader(member)
    @lineage.parents[group] = @outermost[leader]
  }
}

// Returns as many of the first pieces as it takes to have `size` bonds.
fn first_wave<B: Bond + Plain>(pieces: [[B]], size: Size) -> [[B]] {
  claim pieces.is_empty() or 0 < result.size <= pieces.size

  var total = 0
  for at, piece in pieces {
    total += piece.size
    if total >= size { return pieces[..at + 1] }
  }

  pieces
}

// Leaves out bonds inside a piece that has already gained one at this level, and bonds that join
// the same two pieces as the one before.
fn Forest.bonds_that_matter<B: Bond + Plain>(self, bonds: [B]) -> List<B> {
  var kept = List<B>(), previous: (Member, Member)? = none
  for at, bond in bonds {
    if bonds.get(at + 24) is some(soon) { @leaders.prefetch(soon.far()) }

    // Two steps nearly always reach the leader, and the bond is kept if they don't.
    (a, b) = (@leaders[@leaders[bond.near()]], @leaders[@leaders[bond.far()]])
    if a == b and @leaders[a] == a and @outermost[a] == no_group { continue }
    if previous == (a, b) { continue }
    previous = (a, b)
    kept.push(bond)
  }

  kept
}

// Joins the pieces at a bond's ends, and notes the groups that they were.
inline fn Forest.join<B: Bond + Plain>(
  edit self,
  bond: B,
  edit absorbed: List<(GroupNumber, Member)>,
) {
  (a, b) = (@leader(bond.near()), @leader(bond.far()))
  for leader in [a, b] {
    group = replace(edit @outermost[leader], no_group)
    if group != no_group { absorbed.push((group, leader)) }
  }

  @leaders[max(a, b)] = min(a, b)
}

// Finds the leader of a member's piece, and halves the path to it.
inline fn Forest.leader(edit self, member: Member) -> Member {
  var at = member
  while @leaders[at] != at {
    decreases at

    @leaders[at] = @leaders[@leaders[at]]
    at = @leaders[at]
  }

  at
}

pub data Span { start: Size = 0, size: Size = 0 }

// Arranges items so that those in a group, or in any group inside it, are together. `homes` has
// each item's tightest group. Returns each group's span, and the items.
pub fn lay_out<T: Plain>(
  parents: [GroupNumber?],
  homes: [GroupNumber],
  items: [T],
) -> (List<Span>, List<T>) {
  require homes.size == items.size

  claim result.0.size == parents.size

  var spans = List.filled(parents.size, Span {})
  for home in homes { spans[home].size += 1 }
  for group, parent in parents {
    if parent is some(outer) { spans[outer].size += spans[group].size }
  }

  // A group's span begins with its children's, and `next` ends up where its own items go.
  var next = List<Size>.filled(parents.size, 0), next_outermost: Size = 0
  for group, parent in reverse parents {
    size = spans[group].size
    start = if parent is some(outer) {
      replace(edit next[outer], next[outer] + size)
    } else {
      replace(edit next_outermost, next_outermost + size)
    }

    spans[group].start = start
    next[group] = start
  }

  var arranged = copy items
  for at, home in homes {
    arranged[next[home]] = items[at]
    next[home] += 1
  }

  (spans, arranged)
}
