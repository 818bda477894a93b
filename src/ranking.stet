// Puts many cells in order of their circles' radii.

import ./cell { Cell }
import ./mesh { Mesh }
import ./radius { Radius, short_radii_compare }
import ./rough { Key, distant_keys_are_in_order, doubtful_gap, is_key_of }

// Cells of the least radius have rank 1, those of the next have rank 2, and so on.
pub data Ranked { index: Size, rank: Size }

type Estimate { index: Size, key: Key }
type Measured { index: Size, radius: Radius }

// The ranks start at 1. Each cell ties with the one before and shares its rank, or is larger and
// has the next.
pub spec fn is_ranking(ranked: [Ranked], mesh: Mesh, cells: [Cell]) -> Bool {
  (every i, entry in ranked { entry.index < cells.size and 1 <= entry.rank <= i + 1 })
    and every i in 1..ranked.size {
      spec before = cells[ranked[i - 1].index].squared(mesh)
      spec after = cells[ranked[i].index].squared(mesh)
      before.is_at_most(after)
        and ranked[i].rank == ranked[i - 1].rank + Int(before.is_below(after))
    }
}

// Ranks the cells exactly, and returns them from the smallest up. Rough keys do most of the
// sorting, and only the runs that they leave in doubt are sorted again with big integers.
pub fn rank_by_radius(mesh: Mesh, cells: [Cell]) -> List<Ranked> {
  proved require every cell in cells { cell.is_in(mesh) }
  claim is_ranking(result, mesh, cells)
  claim result.size == cells.size
  claim every index in 0..cells.size {
    any entry in result { entry.index == index }
  }

  estimates = in_rough_order(mesh, cells)
  var ranked = List<Ranked>()
  ranked.reserve(cells.size)
  for at, estimate in estimates {
    invariant ranked.size <= at and (at < cells.size or ranked.size == at)
    invariant every k in 0..ranked.size {
      any entry in ranked { entry.index == estimates[k].index }
    }

    // What's ranked is in order, and smaller than all that's left.
    invariant is_ranking(ranked, mesh, cells)
    invariant if ranked.last() is some(last) {
      every k in ranked.size..cells.size {
        cells[last.index].squared(mesh).is_below(cells[estimates[k].index].squared(mesh))
      }
    }

    if at + 1 < cells.size and estimates[at + 1].key - estimate.key <= doubtful_gap { continue }
    spec start = ranked.size
    add_run(edit ranked, estimates[ranked.size..=at], mesh, cells)
    prove every j in start..at + 1 {
      every k in at + 1..cells.size {
        cells[estimates[j].index].squared(mesh).is_below(cells[estimates[k].index].squared(mesh))
      }
    } by {
      (lesser, greater) = (estimates[j], estimates[k])
      distant_keys_are_in_order(
        lesser.key,
        cells[lesser.index].squared(mesh),
        greater.key,
        cells[greater.index].squared(mesh),
      )
    }
  }

  ranked
}

fn in_rough_order(mesh: Mesh, cells: [Cell]) -> List<Estimate> {
  proved require every cell in cells { cell.is_in(mesh) }
  claim result.size == cells.size and result.sorted((a, b) => a.key < b.key)
  claim every index in 0..cells.size {
    any estimate in result { estimate.index == index }
  }

  claim every estimate in result {
    estimate.index < cells.size and is_key_of(estimate.key, cells[estimate.index].squared(mesh))
  }

  var estimates = List<Estimate>()
  estimates.reserve(cells.size)
  for index, cell in cells {
    invariant estimates.size == index
    invariant every i, estimate in estimates {
      estimate.index == i and is_key_of(estimate.key, cells[i].squared(mesh))
    }

    estimates.push(Estimate { index, key: cell.circle(mesh).key() })
  }

  estimates.sort_by_int(estimate => estimate.key)
  estimates
}

// Ranks some cells, which are larger than all those that are ranked already.
inline fn add_run(edit ranked: List<Ranked>, run: [Estimate], mesh: Mesh, cells: [Cell]) {
  proved require every each in run { each.index < cells.size and cells[each.index].is_in(mesh) }
  proved require is_ranking(ranked, mesh, cells)
  proved require if ranked.last() is some(last) {
    every each in run {
      cells[last.index].squared(mesh).is_below(cells[each.index].squared(mesh))
    }
  }

  spec start = (old ranked).size
  claim is_ranking(ranked, mesh, cells)
  claim ranked.size == start + run.size and (old ranked).is_prefix_of(ranked)
  claim every k in start..ranked.size {
    any each in run { each.index == ranked[k].index }
  }

  claim every each in run {
    any entry in ranked { entry.index == each.index }
  }

  var rank = ranked.last()?.rank else 0
  if run is [only] {
    ranked.push(Ranked { index: only.index, rank: rank + 1 })
    return
  }

  measured = in_exact_order(run, mesh, cells)
  for at, next in measured {
    invariant ranked.size == start + at and (old ranked).is_prefix_of(ranked)
    invariant every k in start..ranked.size { ranked[k].index == measured[k - start].index }
    invariant is_ranking(ranked, mesh, cells)
      and rank == (ranked.last()?.rank else 0)
      and rank <= ranked.size

    rank += Int(at == 0 or next.radius != measured[at - 1].radius)
    ranked.push(Ranked { index: next.index, rank })
  }
}

fn in_exact_order(run: [Estimate], mesh: Mesh, cells: [Cell]) -> List<Measured> {
  proved require every each in run { each.index < cells.size and cells[each.index].is_in(mesh) }
  claim result.size == run.size
  claim every each in run {
    any next in result { next.index == each.index }
  }

  claim every next in result {
    any each in run { each.index == next.index }
  }

  claim every next in result {
    next.index < cells.size and next.radius.squared() == cells[next.index].squared(mesh)
  }

  claim every i in 1..result.size { result[i - 1].radius.is_at_most(result[i].radius) }

  var measured = List<Measured>()
  measured.reserve(run.size)
  for at, each in run {
    invariant measured.size == at
    invariant every i, next in measured {
      next.index == run[i].index and next.radius.squared() == cells[next.index].squared(mesh)
    }

    measured.push(Measured { index: each.index, radius: cells[each.index].circle(mesh).radius() })
  }

  prove every a in measured {
    every b in measured { a.radius.compare(b.radius) returns _ }
  } by {
    short_radii_compare(a.radius, b.radius)
  }

  prove is_strict_weak_order(measured, (a, b) => a.radius.compare(b.radius) < 0)
  measured.sort_with((a, b) => a.radius.compare(b.radius) < 0)
  measured
}
