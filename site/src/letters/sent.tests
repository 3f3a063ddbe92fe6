// A link holds a seed, and a saved game holds moves, so both rest on the shredder dealing what it
// always has. These answers were recorded from the first version. If one changes, then so have
// links that are already in people's hands: mend the code, and not the answer.
import crc
import /site/src/rules/notation { written }
import /site/src/rules/shredder
import ./built_in { built_in_letters }
import ./letter { Level }
import ./link

fn opened(code: Str) -> Text {
  letter = link.decode(code) else return "damaged"
  puzzle = letter.shred()
  "{letter.paper.name}, par {puzzle.par()}: {written(puzzle.start())}"
}

// Each level has the smallest seed, the largest, and one in between.
test opened {
  "AAAAAJm_GCvXtwUA3Hbu" => "airmail, par 4: 4' 0 1' 6' 2' 3' 7' 5'"
  "ogWwZCa-WMs_0aRc_3FX" => "airmail, par 4: 5' 3' 4' 2' 0' 6 7' 1"
  "_____1VPhE6LPUWZ9BuR" => "airmail, par 3: 7 3 1 5 2 0 4 6"
  "AAAAAJi-GCvXtwVt967_" => "garden, par 6: 5 11 1' 8 10 2' 7 9' 3 6 4' 0'"
  "ogWwZCe_WMs_0aQx1KlG" => "garden, par 5: 0 5 7 9 6' 3' 1' 10 2 4 8 11'"
  "_____1ROhE6LPUX038OA" => "garden, par 5: 3 5 8 0 2' 9' 7' 4 1 11 6 10'"
  "AAAAAJu9GCvXtwXai8bM" => "seaside, par 7: 0' 14 2 5' 10' 15' 11' 7 13 3' 8 1 6' 12 9 4"
  "ogWwZCS8WMs_0aSGqMF1" => "seaside, par 6: 10 1 3 12' 5' 0 2 13' 6' 4' 15 8 11' 14 7 9"
  "_____1dNhE6LPUVDo6uz" => "seaside, par 7: 11' 8' 5' 2' 12' 10 1' 3' 15' 4 9' 6' 7' 13' 0 14'"
  "AAAAAJq8GCvXtwW3oB7d" => "night, par 12: 6' 14' 4' 11 19 2' 3 22' 0' 20 15' 23' 9 18 13 12 16' 1' 8 21 17' 5' 10 7'"
  "ogWwZCW9WMs_0aTrgxlk" => "night, par 9: 5' 8' 15' 10 19 2 4 18' 16 22' 20 11' 14' 12 9 3 13 17' 23' 1' 21 7' 0' 6"
  "_____1ZMhE6LPUUuiHOi" => "night, par 9: 15' 18' 7' 13 11' 0' 21 4' 2' 14 19' 8' 6' 9 17' 20 23' 3' 5' 10 22' 1' 12 16'"
}

test "the built-in letters keep their rows, which saved games start from" {
  expect built_in_letters.map(letter => written(letter.shred().start())) == [
    "5 1 3 0 6 2 7 4",
    "3' 7' 1 6' 4 0 2 5'",
    "3' 9' 5' 2' 7' 4 0 6 10' 8' 11' 1'",
    "0' 11' 9' 2' 7' 5' 3' 10 1 4 6 8",
    "10 1 5' 2' 13 12 4' 14' 9' 0 7' 3' 8 11 6' 15'",
    "11 21' 22' 8' 13 20 6' 2' 0' 19 3 7' 4' 16' 1' 10' 12 14 18' 5' 23' 9' 15 17'",
  ]
}

// A change to a rare path, such as starting over after too many misses, only shows in a few seeds.
test "a hundred seeds from the whole range keep their rows, at each level" {
  set_time_limit(120s)
  checksums = Level.all.map(level => {
    var checksum: u32 = 0
    for i in 0..100 {
      row = shredder.shred(level.strip_count, i * 43_383_508).start()
      checksum = crc.crc32(checksum, written(row))
    }

    checksum
  })

  expect checksums == [2890513374, 1137444682, 3779716407, 2655544211]
}
