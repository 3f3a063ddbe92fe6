// The scoreboard's table.
import icons { Icon }
import ./scorecard { Line, Player }
import ./words

pub view Ranking(lines: List<Line>, watched: Player?, on.watch: Line, on.remove: Text) {
  <section class="ranking" aria-label="Scoreboard" tabindex="-1">
    <table aria-label="Scoreboard">
      <thead>
        <tr>
          for heading in ["Place", "Name", "Finish", "Actions"] { <th scope="col">{heading}</th> }
        </tr>
      </thead>
      <tbody>
        for i, line in lines key line.score.player {
          <Standing
            place={i + 1}
            line={line}
            is_watched={line.score.player == watched}
            on.watch={on.watch(line)}
            on.remove={on.remove(value)}
          />
        }
      </tbody>
    </table>
    if lines.is_empty() {
      <div class="nobody">
        <Icon name={icons.inbox}/><strong>"Nobody has a result for this letter yet."</strong>
      </div>
    }
  </section>
}

view Standing(place: Int, line: Line, is_watched: Bool, on.watch, on.remove: Text) {
  live finish = line.score.finish

  <tr class="line" class.yours={line.score.player == :you} class.watched={is_watched}>
    <td class="place"><span>{place}</span></td>
    <td class="name" aria-label={if line.score.player == :you { "You, in this browser" }}>
      match line.score.player {
        :you => <span class="you">
          <Icon name={icons.user_round}/>"You"
        </span>
        :friend(name) => <bdi>{name}</bdi>
      }
    </td>
    <td class="finish">
      <strong>{@finish.moves.size.with_noun("move", "moves")}</strong>
      " "
      <span>{@finish.hint_count.with_noun("hint", "hints")}</span>
      if not @finish.is_first_try { " " <span class="retry">"retry"</span> }
    </td>
    <td class="buttons">
      <button
        id="watch-{place}"
        aria-label="Watch: {words.whose(line.score.player)} result"
        on.click={on.watch()}
      >
        <Icon name={icons.play}/><span class="wide-only">"Watch"</span>
      </button>
      if line.score.player is :friend(name) {
        <button class="icon" aria-label="Remove: {name}’s result" on.click={on.remove(name)}>
          <Icon name={icons.trash_2}/>
        </button>
      }
    </td>
  </tr>
}
