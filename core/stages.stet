// How far each link has got in being peeled. Peeling reads these at random, twice for each
// triangle, so they're packed into two bits each to stay in the cache.

pub type Stage = waiting | queued | leaving | gone

pub type Stages { bytes: List<u8> }

// All the links start out waiting.
pub fn Stages.new(link_count: Size) -> Stages {
  Stages { bytes: List.filled(link_count.ceil_div(4), 0) }
}

pub inline fn Stages.has(self, link: u32, stage: Stage) -> Bool {
  ((@bytes[link / 4] >> (link % 4 * 2)) & 3) == Int(stage)
}

pub inline fn Stages.set(edit self, link: u32, stage: Stage) {
  shift = link % 4 * 2
  @bytes[link / 4] = (@bytes[link / 4] & ~(u8(3) << shift)) | (u8(Int(stage)) << shift)
}
