// The best parked run of each depot.
import ./attempt { Attempt }

pub type BestRuns { pub readonly by_depot: Map<Text, Attempt> }
  // Each run has parked, in the depot that it's kept for.
  claim every name, run in @by_depot { run.depot.name == name and run.status() is :parked }

  claim every method { loses_only_to_better(old self, self) }

// Each run that there was is still there, unless a better one has its place.
pub spec fn loses_only_to_better(earlier: BestRuns, later: BestRuns) -> Bool {
  every name, run in earlier.by_depot {
    later.by_depot.get(name) is some(kept)
      and (identical(kept, run) or kept.score().beats(run.score()))
  }
}

pub spec fn has_as_good(best: BestRuns, run: Attempt) -> Bool {
  best.by_depot.get(run.depot.name) is some(kept) and not run.score().beats(kept.score())
}

pub fn BestRuns.new() -> BestRuns { BestRuns { by_depot: Map() } }

// Keeps a run if it has parked, and is its depot's first or beats the best. Returns whether it did.
pub fn BestRuns.enter(edit self, run: Attempt) -> Bool {
  spec rival = (old @by_depot).get(run.depot.name)
  claim result
    == (run.status() is :parked and if rival is some(best) { run.score().beats(best.score()) })
  claim if result {
    @by_depot.get(run.depot.name) is some(kept) and identical(kept, run)
  } else {
    identical(self, old self)
  }

  if run.status() is not :parked { return false }
  if @by_depot.get(run.depot.name) is some(best) and not run.score().beats(best.score()) {
    return false
  }

  @by_depot[run.depot.name] = run
  true
}

// Takes in whichever of another's runs are better.
pub fn BestRuns.enter_all(edit self, other: BestRuns) {
  claim every _, run in other.by_depot { has_as_good(self, run) }

  for _, run in other.by_depot { _ = @enter(run) }
}
