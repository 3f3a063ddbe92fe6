import icons { Icon }
import /site/src/letters/letter { Letter }
import /site/src/places
import /site/src/rules/puzzle { Puzzle }
import /site/src/saving/saved

// The way to a letter's scoreboard, once it has a friend's result.
pub view Tally(letter: Letter, puzzle: Puzzle, ...a) {
  live count = saved.card(letter).lines(puzzle).count(line => line.score.player != :you)

  if @count > 0 {
    <a
      class="button small tally"
      href={places.address_of_scoreboard(letter)}
      title="Scoreboard: {letter.title()}"
      ...
    >
      <Icon name={icons.trophy}/>{@count.with_noun("result", "results")}
    </a>
  }
}
