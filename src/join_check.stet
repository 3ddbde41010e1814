// Checks a joined patch's file against its plan and its members. The file was filled by a Scan, so
// this doesn't use one, or a Scan's mistake would be on both sides of the comparison.
import io
import ./footprint { Footprint, has_cell }
import ./grid { Spot, Square }
import ./layers { Layer, Stamp, has_survey, uncover }
import ./mask { Mask }
import ./patch { Patch }
import ./patch_reader { Index, ListedTile, Reader }
import ./tile { Covers }

// A tile of one of the members.
data Source { member: Frozen<Patch>, listed: ListedTile }

type Sources = Map<Square, List<Source>>

// Says whether the joined patch can take its members' place.
pub fn is_sound(folder: io.Folder, planned: Footprint, members: [Patch], joined: Patch) -> Bool {
  // A Scan decides what shows with `uncover`, so this rules out a Scan too.
  claim never uses uncover
  claim if succeeds and result {
    any Reader.index(_, source) returned written {
      source == joined
        and is_as_planned(planned, joined, written)
        and any gather_sources(_, gathered) returned sources {
          gathered == members and keeps_all(_, sources, joined, written) returned true
        }
    }
  }

  var reader = Reader(folder)
  sources = gather_sources(edit reader, members)
  written = reader.index(joined)
  follows_plan(planned, joined, written) and keeps_all(edit reader, sources, joined, written)
}

// Says that the patch has all that the rules for joins were judged by, down to each cell's survey.
spec fn is_as_planned(planned: Footprint, joined: Patch, written: Index) -> Bool {
  (joined.kind, joined.bounds, joined.cell_count, joined.newest)
      == (planned.kind, planned.bounds, planned.cell_count, planned.newest)
    and every square: Square, spot: Spot, stamp: Stamp {
      has_cell(planned.squares, square, spot, stamp)
        == (written.get(square) is some(listed) and has_survey(listed.layers, spot, stamp))
    }
}

fn follows_plan(planned: Footprint, joined: Patch, written: Index) -> Bool {
  claim if result { is_as_planned(planned, joined, written) }

  (joined.kind, joined.bounds, joined.cell_count, joined.newest)
      == (planned.kind, planned.bounds, planned.cell_count, planned.newest)
    and written.all((square, _) => planned.squares.has(square))
    and planned.squares.all(
      (square, layers) => written.get(square) is some(listed) and are_alike(layers, listed.layers)
    )
}

// A plan's layers still name the members as their patches, so those aren't compared.
fn are_alike(a: [Layer], b: [Layer]) -> Bool {
  claim if result {
    every spot: Spot, stamp: Stamp { has_survey(a, spot, stamp) == has_survey(b, spot, stamp) }
  }

  a.size == b.size
    and every at in 0..a.size { a[at].stamp == b[at].stamp and a[at].cells == b[at].cells }
}

// Groups the members' tiles by square, so that each joined tile is only opened once.
fn gather_sources(edit reader: Reader, members: [Patch]) -> Sources {
  claim if succeeds {
    every member in members { is_gathered(result, member) }
  }

  var sources = Sources()
  for at, member in members {
    invariant every done in members[..at] { is_gathered(sources, done) }

    add_sources(edit sources, Frozen.of(member), reader.index(member))
  }

  sources
}

spec fn is_gathered(sources: Sources, member: Patch) -> Bool {
  any Reader.index(_, source) returned own {
    source == member and every square, listed in own { has_source(sources, square, member, listed) }
  }
}

spec fn has_source(sources: Sources, square: Square, member: Patch, listed: ListedTile) -> Bool {
  sources.get(square) is some(stack)
    and any source in stack { source.member == member and source.listed == listed }
}

fn add_sources(edit sources: Sources, member: Frozen<Patch>, own: Index) {
  claim every square, listed in own { has_source(sources, square, member, listed) }
  claim every square: Square, other: Patch, listed: ListedTile {
    if has_source(old sources, square, other, listed) { has_source(sources, square, other, listed) }
  }

  for square, listed in own {
    invariant every done, added in own {
      if not _rest.has(done) { has_source(sources, done, member, added) }
    }

    invariant every place: Square, other: Patch, tile: ListedTile {
      if has_source(old sources, place, other, tile) { has_source(sources, place, other, tile) }
    }

    sources.get_or_insert(square, []).push(Source { member, listed })
  }
}

fn keeps_all(edit reader: Reader, sources: Sources, joined: Patch, written: Index) -> Bool {
  claim if succeeds and result {
    every square, stack in sources {
      written.get(square) is some(kept) and keeps_square(_, stack, joined, kept) returned true
    }
  }

  for square, stack in sources {
    kept = written.get(square) else return false
    if not keeps_square(edit reader, stack, joined, kept) { return false }
  }

  true
}

fn keeps_square(edit reader: Reader, stack: [Source], joined: Patch, kept: ListedTile) -> Bool {
  claim if succeeds and result {
    any Reader.open_tile(_, patch, listed) returned covers {
      patch == joined
        and listed == kept
        and every source in stack { keeps_tile(_, source, kept.layers, covers) returned true }
    }
  }

  covers = reader.open_tile(joined, kept)
  for at, source in stack {
    invariant every done in stack[..at] { keeps_tile(_, done, kept.layers, covers) returned true }

    if not keeps_tile(edit reader, source, kept.layers, covers) { return false }
  }

  true
}

// `kept` and `covers` are the joined tile's.
fn keeps_tile(edit reader: Reader, source: Source, kept: [Layer], covers: Covers) -> Bool {
  // A member's value is only lost to a newer survey of its cell.
  claim if succeeds and result { outlasts(kept, source.listed.layers) }

  // Any that's kept is the same as in the member's file.
  claim if succeeds and result {
    every spot: Spot, stamp: Stamp {
      if has_survey(source.listed.layers, spot, stamp) and has_survey(kept, spot, stamp) {
        any Reader.open_tile(_, patch, listed) returned own {
          patch == source.member and listed == source.listed and own[spot] == covers[spot]
        }
      }
    }
  }

  if not source.listed.layers.all(layer => is_outlasted(layer, kept)) { return false }

  // A tile that the join buries is never opened, here either.
  cells = shared_cells(source.listed.layers, kept)
  cells.is_empty() or agree(reader.open_tile(source.member, source.listed), covers, cells)
}

// Says that `kept` has each cell of `own`, from the same survey or a newer one.
spec fn outlasts(kept: [Layer], own: [Layer]) -> Bool {
  every layer in own, spot: Spot {
    if layer.cells.has(spot) {
      any other in kept { other.cells.has(spot) and other.stamp >= layer.stamp }
    }
  }
}

fn is_outlasted(layer: Layer, kept: [Layer]) -> Bool {
  claim if result {
    every spot: Spot {
      if layer.cells.has(spot) {
        any other in kept { other.cells.has(spot) and other.stamp >= layer.stamp }
      }
    }
  }

  var lost = layer.cells
  for other in kept {
    if other.stamp >= layer.stamp { lost = lost.without(other.cells) }
  }

  lost.is_empty()
}

// Returns the cells that both have from the same survey.
fn shared_cells(own: [Layer], kept: [Layer]) -> Mask {
  claim every a in own, b in kept, spot: Spot {
    if a.stamp == b.stamp and a.cells.has(spot) and b.cells.has(spot) { result.has(spot) }
  }

  var cells = Mask.empty()
  for a in own {
    for b in kept {
      if a.stamp == b.stamp { cells = cells.union(a.cells.intersection(b.cells)) }
    }
  }

  cells
}

fn agree(a: Covers, b: Covers, cells: Mask) -> Bool {
  claim result == every spot: Spot {
    if cells.has(spot) { a[spot] == b[spot] }
  }

  cells.spots().all(spot => a[spot] == b[spot])
}
