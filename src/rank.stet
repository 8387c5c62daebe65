// The order of the events at one instant. NOTES.md gives it in a user's words.
import ./lineage { Lineage }

// An event waits until there's none left of a kind that's listed above its own.
pub type Kind =
  | scaling        // a service is given a new number of workers
  | setting_out    // a call goes through its policies, or a step begins
  | delivery       // a call reaches its service, or begins there once it's handed a worker
  | end_of_work    // a `work` step or a scripted delay ends
  | instant_retry  // a retry is sent at the same instant as its first try
  | timer          // time runs out, or a backup or any other retry is sent
  | new_request

// Of two events of one kind, the one with the lower turn goes first. After that, it's up to their
// spans' places in the tree.
pub data Rank { kind: Kind, turn: Int = 0, span: Size? = none }

pub fn Rank.is_before(self, other: Rank, lineage: Lineage) -> Bool {
  if @kind != other.kind { return Int(@kind) < Int(other.kind) }
  if @turn != other.turn { return @turn < other.turn }
  @span is some(own) and other.span is some(theirs) and lineage.is_before(own, theirs)
}
