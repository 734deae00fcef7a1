// The best performances of one dance.
import server/store
import ./heaps { JunkHeap }
import ./players { Name }
import ./stage { SculptureId }

const places = 10

// A sculpture as it stood at its best. Its `builders` may include some whose pieces had gone by
// then.
pub data Performance {
  sculpture: SculptureId,
  score: Int,
  at: Moment,
  heap: JunkHeap,
  builders: List<Name>,
}

pub Performance is store.Row {
  version = 2
  fn upgrade(take old: PerformanceV1) -> Performance {
    builders = heaps.builders(old.heap.pieces)
    Performance { sculpture: old.sculpture, score: old.score, at: old.at, heap: old.heap, builders }
  }
}

// This was listed by the builders of its pieces.
data PerformanceV1 { sculpture: SculptureId, score: Int, at: Moment, heap: JunkHeap }

pub PerformanceV1 is store.Row

pub type Hall { pub readonly best: List<Performance> = [] }
  claim @best.size <= 10

  // The highest scores come first, and no sculpture has two places.
  // allow(slow-guard): there are ten places.
  claim every i, later in @best {
    every j in 0..i {
      @best[j].score >= later.score and @best[j].sculpture != later.sculpture
    }
  }

pub Hall is store.Row

pub fn Hall.new() -> Hall { Hall {} }

// Whether a performance is preserved, or has no need to be: its own sculpture has done as well, or
// ten others have.
pub spec fn does_justice(best: [Performance], sculpture: Int, score: Int) -> Bool {
  (any kept in best { kept.sculpture == sculpture and kept.score >= score })
    or (best.size == 10 and every kept in best { kept.score >= score })
}

// Whether each performance is still there, or gave way to a better one for lack of room for both.
pub spec fn only_improves(was: [Performance], is_now: [Performance]) -> Bool {
  every kept in was {
    is_now.has(kept)
      or (does_justice(is_now, kept.sculpture, kept.score)
        and any better in is_now { better.score > kept.score and not was.has(better) })
  }
}

// Whether each sculpture that has kept its place still names all that it did, first and in order.
pub spec fn drops_no_name(was: [Performance], is_now: [Performance]) -> Bool {
  every kept in was {
    every later in is_now {
      if later.sculpture == kept.sculpture {
        later.builders.first_items(kept.builders.size) == kept.builders
      }
    }
  }
}

// Returns whom to name for a sculpture that now stands as `heap`: all that its entry names, if it
// has one, and then any others with a piece in it.
pub fn Hall.builders_for(self, sculpture: SculptureId, heap: JunkHeap) -> List<Name> {
  claim every kept in @best {
    if kept.sculpture == sculpture { result.first_items(kept.builders.size) == kept.builders }
  }

  named: List<Name> = @best.first_where(kept => kept.sculpture == sculpture)?.builders else []
  named + heaps.builders(heap.pieces).filter(builder => not named.has(builder))
}

// Preserves the performance if it earns a place, and returns whether it did. In a tie, the earlier
// performance stays ahead.
pub fn Hall.offer(edit self, new: Performance) -> Bool {
  claim result == not does_justice(old @best, new.sculpture, new.score)
  claim if result { @best.has(new) } else { @best == old @best }
  claim every kept in @best { kept == new or (old @best).has(kept) }

  // A performance only gives way to a better one, and only if there's no room for both.
  claim every kept in old @best {
    @best.has(kept) or (new.score > kept.score and does_justice(@best, kept.sculpture, kept.score))
  }

  rival = @best.find_where(kept => kept.sculpture == new.sculpture)
    else if @best.size == places { places - 1 } else { none }
  if rival is some(at) {
    if @best[at].score >= new.score { return false }
    @best.remove(at)
  }

  @best.insert(@best.find_where(kept => kept.score < new.score) else @best.size, new)
  true
}
