// Where a copy stands in its mirror's queue, and what it's waiting for.
import server/store
import ./schedule { Need }

pub type LastCheck {
  // The turn of its upload, of its last whole check, or of a hang since. It's 0 if it has had none.
  pub readonly turn: Size = 0,
  pub readonly at: Moment? = none,  // when it was uploaded, or its last whole check began
  pub readonly has_hung: Bool = false,
  is_missing: Bool? = none,  // how catalogs save the `need` of a copy that has no `at`
}

pub LastCheck is store.Row

// For an upload, or a check that begins.
pub fn LastCheck.new(turn: Size, now: Moment) -> LastCheck {
  claim result.need() is :recheck

  LastCheck { turn, at: now }
}

// For a copy that's recovered, or in a new or adopted mirror.
pub fn LastCheck.unchecked(need: Need) -> LastCheck {
  require need is not :recheck
  claim result.need() == need

  LastCheck { is_missing: if need is :maybe_fill { none } else { need is :fill } }
}

pub fn LastCheck.need(self) -> Need {
  if @at is not none { return :recheck }
  is_missing = @is_missing else return :maybe_fill
  if is_missing { :fill } else { :first_check }
}

// The copy goes to the back of its queue, though it's no better checked than it was.
pub fn LastCheck.record_hang(edit self, turn: Size) {
  claim @need() == (old self).need()

  @turn = turn
  @has_hung = true
}

// Those that have yet to get a turn come first, in order of their need.
pub fn LastCheck.place_in_queue(self) -> Int {
  if @turn == 0 { -@need().rank } else { @turn }
}

pub fn LastCheck.unchecked_since(self) -> Moment { @at else Moment.epoch() }
