// Letters, ways to mend them, and results, for other tests to use.
import ./letters/built_in { built_in_letters }
import ./letters/letter { Letter, Sender }
import ./letters/link
import ./results/finish { Finish }
import ./results/name { Name }
import ./results/report { Report }
import ./rules/moves { Move, Shuffle }

// It starts as 6 2 4 1 7 3 8 5, with every strip upright.
pub const aunt_beas_letter = built_in_letters[0]

// It's a friend's letter, but is shredded as Aunt Bea's is.
pub fn signed_by(sender: Sender) -> Letter { Letter { ..aunt_beas_letter, sender } }

// Each of these mends Aunt Bea's letter. "Cut 3" is Cut after piece 3.
pub const par_moves = "Riffle 4, Cut 3, Riffle 2"
pub const other_par_moves = "Cut 3, Riffle 4, Riffle 2"
pub const four_moves = "Cut 1, Riffle 4, Riffle 3, Cut 1"
pub const five_moves = "Riffle 4, Reverse left 2, Reverse right 2, Cut 3, Riffle 2"
pub const two_spins_then_par = "Reverse left 1, Reverse left 1, Riffle 4, Cut 3, Riffle 2"

pub const jos_code = "GF0X4InbQudc9shCPgwMWIXqwOiFAFx5rSVn"
pub const jos_link: Text = "/#letter={jos_code}"
pub const jos_letter = link.decode(jos_code) else panic("that's Jo's letter")

pub const maxs_code = "2ErMDbIMrlFwFXacz4W7-rekzLNjcF5xS0d7zM3S3g"
pub const maxs_link: Text = "/#letter={maxs_code}"

pub fn moves_in(way: Str) -> List<Move> {
  way.split(',').list().filter(step => not step.is_blank()).map(step => {
    (label, gap) = step.trim().cut_last(' ')
    Move {
      shuffle: Shuffle.all.first_where(shuffle => shuffle.label == label) else panic("not a move"),
      gap: gap?.to_int() else panic("not a gap"),
    }
  })
}

pub fn result_by(name: Name, way: Str, hint_count: Int = 0, is_first_try: Bool = true) -> Report {
  Report {
    letter: aunt_beas_letter,
    name,
    finish: Finish { moves: moves_in(way), hint_count, is_first_try },
  }
}

// It's one under par.
pub fn result_for_jo(name: Name) -> Report {
  way = "Reverse right 3, Riffle 6, Cut 8, Riffle 6, Reverse left 2, Riffle 4, Reverse left 1"
  Report { ..result_by(name, way), letter: jos_letter }
}
