// Which frames have been released or lost, and how many of the lost ones are still owed.

import ./counter
import ./directory { Hasher }
import ./frame { Name }
import ./history { Fate, History }

pub type Ledger {
  pub readonly history: History,
  losses: Size = 0,
  recoveries: Size = 0,
  owed: ProofOnly<SpecSet<Name>> = proof_only(SpecSet<Name>()),
}
  claim @history.capacity() == history.full_size
  claim every name: Name { @owed.has(name) == is_loss(@history.latest(name)) }
  // A frame is counted twice if it's lost again after it has been forgotten.
  claim @owed.size() <= @losses - @recoveries

spec fn is_loss(fate: Fate?) -> Bool { fate is some(:lost | :too_large) }

pub fn Ledger.new(hasher: Hasher) -> Ledger {
  claim result.history.added.is_empty()

  Ledger { history: History(history.full_size, hasher) }
}

// How many frames were given up, and haven't come through since.
pub fn Ledger.lost_count(self) -> Int {
  claim if result == 0 {
    every name: Name { not is_loss(@history.latest(name)) }
  }

  @losses - @recoveries
}

pub fn Ledger.note(edit self, name: Name, fate: Fate) {
  // Nothing is noted of a frame that's known to have been released.
  proved require @history.remembered(name) != :released
  claim @history.has_noted(old @history, name, fate)

  known = @history.fate(name)
  match fate {
    :lost | :too_large => if known is none { @losses = counter.next(@losses) }
    :released => if known is not none { @recoveries = counter.next(@recoveries) }
  }

  @history.add(name, fate)
  @owed = proof_only(if is_loss(fate) { @owed.with_key(name) } else { @owed.without(name) })
}
