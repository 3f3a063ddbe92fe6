// All that the browser remembers about letters.
import ./journal { Journal }
import ./scorebook { Scorebook }

pub data Memory { journal: Journal, scores: Scorebook }

// This tab had `seen` one memory in storage, and `held` is that with its unsaved changes. Storage
// now has `stored`. This adds those changes to it, wherever they undo nothing that another tab did.
pub fn Memory.merged(seen: Memory, held: Memory, stored: Memory) -> Memory {
  claim if held == seen { result == stored }
  claim if stored == seen { result == held }

  if held == seen { return stored }
  if stored == seen { return held }
  kept = stored.journal.codes()
  gone = seen.journal.codes().filter(code => not kept.has(code))
  Memory {
    journal: Journal.merged(seen.journal, held.journal, stored.journal, gone),
    scores: Scorebook.merged(seen.scores, held.scores, stored.scores, gone),
  }
}
