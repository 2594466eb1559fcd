// Finds the triangles that break when links are peeled away.
import cpu/simd
import ./hubs { HubLinks }
import ./intersect { Node, Run, block_size, each_shared, lanes_in_first }
import ./ledger { LinkNumber, Losses }
import ./network { Network }
import ./remains { Remains, Row }
import ./stages { Stage, Stages }

pub type Breaker {
  stages: Stages,
  remains: Remains,
  hubs: HubLinks,
  listed: Size,    // How many links `remains` has.
  gone: Size = 0,  // How many of those are gone.
}

pub fn Breaker.new(network: Network) -> Breaker {
  (stages, later_links) = (Stages(network.triangles), network.later_links())
  remains = Remains(network, later_links, stages)
  Breaker {
    listed: network.triangles.size - stages.gone_count(),
    stages,
    remains,
    hubs: HubLinks(network.neighbors, network.first_links, later_links),
  }
}

pub fn Breaker.present_count(self) -> Size { @listed - @gone }

// Marks some links as leaving.
pub fn Breaker.begin_round(edit self, links: [LinkNumber], level: u32) {
  // The more triangles each link has, the more is wasted on those that are already broken.
  if @gone * min(2 + Int(level) / 16, 8) > @listed {
    @remains.sweep(@stages)
    @listed -= replace(edit @gone, 0)
  }

  @stages.advance(links)
}

pub fn Breaker.end_round(edit self, links: [LinkNumber]) {
  @stages.advance(links)
  @gone += links.size
}

// The other two links of a triangle.
type Sides { ours: LinkNumber = 0, theirs: LinkNumber = 0, leaver: LinkNumber = 0 }

// Lists each present link, once for each triangle that it loses when these links leave.
pub simd fn Breaker.find_losses(self, leavers: [LinkNumber], edit losses: Losses) {
  simd.enable_gathers()
  losses.clear()
  later_ends = @remains.later_ends(leavers)
  var earlier_ends = List<Node>.filled(leavers.size, 0)
  var sides = List<Sides>(), count: Size = 0, weakened = List<LinkNumber>()

  // Each step of this pipeline starts to load what the next one reads.
  for at in -9..leavers.size {
    if at + 9 < leavers.size and later_ends.get(at + 8) != later_ends[at + 9] {
      @remains.prefetch_row(later_ends[at + 9])
    }

    if leavers.get(at + 6) is some(link) {
      earlier_ends[at + 6] = @remains.other_end(later_ends[at + 6], link)
      @remains.prefetch_span(earlier_ends[at + 6])
    }

    if earlier_ends.get(at + 3) is some(node) {
      if node < @hubs.count() {
        @hubs.prefetch(node, later_ends[at + 3])
      } else {
        @remains.prefetch_row(node)
      }
    }

    if at < 0 { continue }
    ours = @remains.row(later_ends[at])
    if sides.size < count + ours.links.size {
      sides.grow_to(2 * (count + ours.links.size), Sides {})
    }

    count += @find_sides(leavers[at], ours, earlier_ends[at], edit sides[count..])
    if count >= 256 or at == leavers.size - 1 {
      weakened.grow_to(2 * count, 0)
      losses.add(weakened[..@weaken(sides[..count], edit weakened)])
      count = 0
    }
  }
}

// Lists the triangles that a link was in at the last sweep, and returns how many they are. It may
// list some that were broken before then.
inline fn Breaker.find_sides(
  self,
  leaver: LinkNumber,
  ours: Row,
  other: Node,
  edit sides: [Sides],
) -> Size {
  var count: Size = 0, done: Size = 0
  if other < @hubs.count() {
    hub = @hubs.hub(other)
    done = ours.neighbors.size
    if ours.neighbors.padded[done - 1] >= hub.width() {
      done = ours.neighbors.padded[..done].partition_point(node => node < hub.width())
    }

    for first in 0..done by 64 {
      var found: u64 = 0
      for at in first..min(first + 64, done) by block_size {
        lanes = lanes_in_first(hubs.look_up(Run { ..ours.neighbors, size: done }, at, hub.words))
        found |= u64(lanes) << (at - first)
      }

      while found != 0 {
        at = first + found.trailing_zeros()
        sides[count] = Sides {
          ours: ours.links[at],
          theirs: hub.link_to(ours.neighbors.padded[at]),
          leaver,
        }

        count += 1
        found &= found - 1
      }
    }

    if done == ours.neighbors.size { return count }
  }

  theirs = @remains.row(other)
  rest = Run { padded: ours.neighbors.padded[done..], size: ours.neighbors.size - done }
  each_shared(rest, theirs.neighbors, (our_at, their_at) => {
    found = Sides { ours: ours.links[done + our_at], theirs: theirs.links[their_at], leaver }
    @stages.prefetch(found.ours)
    @stages.prefetch(found.theirs)
    sides[count] = found
    count += 1
    true
  })

  count
}

// Lists the present links of the triangles that their leavers break, and returns how many they are.
// A triangle is broken just once, by the first of its links to go. Links that leave in the same
// round count as going in the order of their numbers.
inline fn Breaker.weaken(self, triangles: [Sides], edit weakened: [LinkNumber]) -> Size {
  var count: Size = 0
  for sides in triangles {
    (ours, theirs) = (@stages.number(sides.ours), @stages.number(sides.theirs))
    weakened[count] = sides.ours
    count += Int((ours == 0) & (theirs + Int(sides.theirs < sides.leaver) < 2))
    weakened[count] = sides.theirs
    count += Int((theirs == 0) & (ours + Int(sides.ours < sides.leaver) < 2))
  }

  count
}
