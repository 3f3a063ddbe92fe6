// A short way to write pieces in tests. "3 0-2 5'" is strip 3, then strips 0 to 2 taped together,
// and then strip 5 upside down.
import ./piece { Piece }
import ./row { Row }

pub fn pieces(text: Str) -> List<Piece> {
  text.words().list().map(word => {
    (first, last) = (word.strip_suffix("'") else word).cut('-')
    Piece { first: number(first), last: number(last else first), is_upside_down: word.has('\'') }
  })
}

pub fn row(text: Str) -> Row { Row.of(pieces(text)) else panic("not a row") }

fn number(text: Str) -> Int { text.to_int() else panic("not a strip's number") }

pub fn written(row: Row) -> Text {
  words = row.pieces.map(piece => {
    strips = if piece.first == piece.last { "{piece.first}" } else { "{piece.first}-{piece.last}" }
    if piece.is_upside_down { "{strips}'" } else { strips }
  })

  words.join(" ")
}
