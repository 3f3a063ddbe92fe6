// All that a canvas shows at one moment. Scenes are plain values, so tests can read them.
import /site/src/rules/row { Row }
import ./layout { Placed }

pub data Scene {
  strip_count: Int,
  // Later pieces lie over earlier ones.
  placed: List<Placed>,
  scissors_x: F64? = none,
}

pub fn resting(row: Row) -> Scene {
  Scene { strip_count: row.strip_count, placed: layout.lay_out(row.pieces, row.strip_count) }
}

pub fn choosing(row: Row, gap: F64) -> Scene {
  if row.is_whole() { return resting(row) }
  Scene {
    strip_count: row.strip_count,
    placed: layout.parted(row, gap),
    scissors_x: layout.scissors_x(row, gap),
  }
}
