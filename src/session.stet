// One turn at the shared folder. Every command has one, and first catches up on what's overdue.
import ./deadline { Instant }
import ./hand_edits
import ./ledger { Ledger }
import ./store { Store }

pub type Session {
  pub readonly store: Store,

  // Read while holding the lock. So of a confirmation and an expiry, the one that gets the lock
  // first also has the earlier time, and the other finds its result in the ledger.
  pub readonly now: Instant,

  pub readonly earlier_rollbacks: Size,  // How many there were before this turn.
}

// Takes in any edits by hand, and undoes what has expired. That's saved at once, so it stands even
// if the command is then refused.
pub fn Session.begin() -> Session {
  store = Store.open()
  var session = Session {
    now: Instant.now(),
    earlier_rollbacks: store.ledger.rollbacks.size,
    store,
  }

  var ledger = copy session.store.ledger
  hand_edits.take_in(edit ledger, session.store.settings(), session.now.date)
  ledger.roll_back(session.now)
  session.save(ledger)
  session
}

pub fn Session.save(edit self, take ledger: Ledger) { @store.save(ledger) }
