// Finds every value that a cell has been given, buried or not.
import io
import ./catalog { Catalog }
import ./grid { Cell, spot_of }
import ./layers { PatchId }
import ./scan { Scan }
import ./tile { Reading }

// `holder` is the listed patch that holds the reading's survey.
pub data Entry { reading: Reading, holder: PatchId }

// Returns the newest first. A join leaves out what it buries, so this reads each original by
// itself.
pub fn find(folder: io.Folder, current: Catalog, cell: Cell) -> List<Entry> {
  var found = List<Entry>()
  for kept in current.standing() {
    var tiles = Scan(folder, [kept.patch], cell.area())
    shown = tiles.next() else continue
    reading = shown.reading(spot_of(cell.x, cell.y)) else panic("it's the only cell of the area")
    found.push(Entry { reading, holder: kept.holder })
  }

  found.sorted_by(entry => entry.reading.stamp).reversed()
}
