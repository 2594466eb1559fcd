// Decides when peeling tries something quicker than its rounds: a scan for links that need no
// round, or the endgame. Work is counted in triangles. No choice here changes an answer.
import ./endgame

// The tests lower these, so that small networks reach every method.
pub data Tuning {
  // A ledger's share of a round is at most this much work, which bounds the round's memory.
  most_work: Size = 1 << 19,

  // The endgame takes at least this much for each link.
  endgame_work: Size = 32,

  // The endgame gives up after this many looks at each link. If it's none, it isn't tried.
  endgame_looks: Size? = endgame.looks_per_link,

  // A scan has to be this many times quicker than the work that it may save, and than the work
  // since its level's last scan.
  scan_ratio: Size = 16,
}

// When a level is offered to the endgame. The first level, or one that has spent links, is often
// all that a clique needs. So there the endgame waits until the rounds turn out to be slow.
type Handover = at_once | if_slow

// What one level has done so far, as far as that bears on what it does next.
pub type Tactics {
  tuning: Tuning,
  handover: Handover,
  work: Size = 0,
  work_at_last_scan: Size? = none,
}

// The first level comes after 0.
pub fn Tactics.for_level_after(level: u32, tuning: Tuning) -> Tactics {
  Tactics { tuning, handover: if level == 0 { :if_slow } else { :at_once } }
}

pub fn Tactics.note_round(edit self, work: Size) { @work += work }

pub fn Tactics.note_scan(edit self, spent_count: Size) {
  @work_at_last_scan = @work
  if spent_count > 0 { @handover = :if_slow }
}

pub fn Tactics.is_scan_due(self, scan_work: Size, queued_work: Size) -> Bool {
  least = @tuning.scan_ratio * scan_work
  is_too_soon = @work_at_last_scan is some(then) and @work - then < least
  queued_work >= least and not is_too_soon
}

pub fn Tactics.is_endgame_due(self, link_count: Size) -> Bool {
  match @handover {
    :at_once => true
    :if_slow => @work > @tuning.endgame_work * link_count
  }
}
