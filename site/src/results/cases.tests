// Ways to mend Aunt Bea's letter, and results made from them, for other tests to use.
import /site/src/letters/mailbag { mailbag }
import /site/src/rules/moves { Move, Shuffle }
import ./finish { Finish }
import ./name { Name }
import ./report { Report }

// Her letter starts as 6 2 4 1 7 3 8 5, with every strip upright. "Cut 3" is Cut after piece 3.
pub const par_moves = "Riffle 4, Cut 3, Riffle 2"
pub const other_par_moves = "Cut 3, Riffle 4, Riffle 2"
pub const four_moves = "Cut 1, Riffle 4, Riffle 3, Cut 1"
pub const five_moves = "Riffle 4, Reverse left 2, Reverse right 2, Cut 3, Riffle 2"
pub const two_spins_then_par = "Reverse left 1, Reverse left 1, Riffle 4, Cut 3, Riffle 2"

pub const jos_link = "/#letter=GF0X4InbQudc9shCPgwMWIXqwOiFAFx5rSVn"

pub fn moves_in(way: Str) -> List<Move> {
  way.split(',').list().filter(step => not step.is_blank()).map(step => {
    (label, gap) = step.trim().cut_last(' ')
    Move {
      shuffle: Shuffle.all.first_where(shuffle => shuffle.label == label) else panic("not a move"),
      gap: gap?.to_int() else panic("not a gap"),
    }
  })
}

pub fn result_by(name: Name, way: Str, hint_count: Int = 0, is_first_try: Bool = true) -> Report {
  Report {
    letter: mailbag[0],
    name,
    finish: Finish { moves: moves_in(way), hint_count, is_first_try },
  }
}
