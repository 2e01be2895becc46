// What the user asked for, in the machine's own units.
import ./entries { Back, LineNumber }
import ./numbers { Feed, Gap, Length }

pub data Request {
  reached: LineNumber,   // This is LINE, which the machine had reached.
  broke_at: LineNumber,  // No later line is an entry, though it counts for all else.
  surface: Length,
  in_cut: Bool,  // Whether every cut is an entry, or only each entry point.
  back: Back = 0,
  may_pass_pause: Bool = false,
  clearance: Length? = none,
  plunge_feed: Feed? = none,
  approach: Gap? = none,
}

// A list needs no plunge feed, but a restart that may come down into a cut does.
pub spec fn Request.has_needed_feed(self) -> Bool { not @in_cut or @plunge_feed is not none }
