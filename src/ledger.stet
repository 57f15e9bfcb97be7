// Which frames have been released or lost, and how many of the lost ones are still owed.

import ./counter
import ./frame { Hasher, Name }
import ./history { Fate, History }

pub type Ledger {
  pub readonly history: History,
  losses: Size = 0,
  recoveries: Size = 0,
  owed: ProofOnly<SpecSet<Name>> = proof_only(SpecSet<Name>()),
}
  claim @history.capacity() == history.full_size
  claim every name: Name { @owed.has(name) == (@history.latest(name) == :lost) }
  // A frame is counted twice if it's lost again after it has been forgotten.
  claim @owed.size() <= @losses - @recoveries

pub fn Ledger.new(hasher: Hasher) -> Ledger {
  claim result.history.added.is_empty()

  Ledger { history: History(history.full_size, hasher) }
}

// How many frames were given up, and haven't come through since.
pub fn Ledger.lost_count(self) -> Int {
  claim if result == 0 {
    every name: Name { @history.latest(name) != :lost }
  }

  @losses - @recoveries
}

pub fn Ledger.note(edit self, name: Name, fate: Fate) {
  // Nothing is noted of a frame that's known to have been released.
  proved require @history.remembered(name) != :released
  claim @history.has_noted(old @history, name, fate)

  was_lost = @history.fate(name) == :lost
  match fate {
    :lost if was_lost => return
    :lost => @losses = counter.next(@losses)
    :released => if was_lost { @recoveries = counter.next(@recoveries) }
  }

  @history.add(name, fate)
  @owed = proof_only(if fate is :lost { @owed.with_key(name) } else { @owed.without(name) })
}
