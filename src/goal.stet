// Where a restart is going, and what it has to respect on the way.
import ./machine { Machine }
import ./numbers { Amount, Feed, Gap, Length }

pub data Goal {
  target: Machine,
  clearance: Length,
  surface: Length,
  longest_wait: Amount,
  plunge_feed: Feed? = none,
  approach: Gap? = none,  // A quick move ends this far above both the target and the wood.
}
