// Chooses which of a source's echoes to list, when a game can play only so many.
import ./echoes { Echo }
import ./hearing { Hearing }

// The most rows that a table lists of one source.
pub type Limit = Int where 1 <= it <= 1_000_000

// Whether `kept` is what the limit leaves of the echoes that the rule calls for.
pub spec fn are_listed(kept: [Echo], rule: Hearing, limit: Limit?) -> Bool {
  any heard: List<Echo> { rule.is_exactly(heard) and are_kept(kept, heard, limit) }
}

// Whether `kept` is what the limit leaves of `heard`. With no limit, that's all of it.
pub spec fn are_kept(kept: [Echo], heard: [Echo], limit: Limit?) -> Bool {
  opaque
  most = limit else return kept == heard
  kept.size == min(most, heard.size) and any positions: [Int] {
    are_at(kept, heard, positions) and outrank_the_rest(heard, positions)
  }
}

// Whether `kept` has the echoes at those positions, unchanged, once each and in their old order.
pub spec fn are_at(kept: [Echo], heard: [Echo], positions: [Int]) -> Bool {
  positions.size == kept.size
    and (every i, at in positions { 0 <= at < heard.size and kept[i] == heard[at] })
    and every j in 0..positions.size {
      every i in 0..j { positions[i] < positions[j] }
    }
}

// Whether each echo at those positions is stronger than every other, or as strong and before it.
pub spec fn outrank_the_rest(heard: [Echo], positions: [Int]) -> Bool {
  every i, echo in heard {
    every j, other in heard {
      if positions.has(i) and not positions.has(j) {
        echo.energy > other.energy or (echo.energy == other.energy and i < j)
      }
    }
  }
}

// Returns the echoes with the most energy, in their old order. A tie goes to the earlier one. Since
// `heard` is in order of delay, that keeps the same delays when source and listener are swapped.
pub fn keep(take heard: List<Echo>, limit: Limit?) -> List<Echo> {
  claim are_kept(result, old heard, limit)

  // No echo is made up, and none is lost while there's room for it, or to a weaker one.
  claim every echo in result { (old heard).has(echo) }
  claim every echo in old heard {
    result.has(echo)
      or (limit is some(n) and result.size == n and result.all(kept => kept.energy >= echo.energy))
  }

  most = limit else return heard
  var positions = List.filled_by(heard.size, at => at)
  positions.sort_by(at => (-heard[at].energy.units, at))
  positions.truncate(most)
  positions.sort()
  prove outrank_the_rest(heard, positions)
  kept = positions.map(at => copy heard[at])
  prove are_at(kept, heard, positions)
  kept
}
