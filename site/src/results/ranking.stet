// The scoreboard's table.
import fields
import icons { Icon }
import extra/data_table
import /site/src/play/words
import ./scorecard { Line, Player }

// Each row's cells are drawn from the line at its position.
data Rung { id: Text, position: Int }

Rung is fields.Fields

pub view Ranking(lines: List<Line>, watched: Player?, on.watch: Line, on.remove: Text) {
  live columns = [
    data_table.column("place", "Place", has_data: false),
    data_table.column("name", "Name", has_data: false),
    data_table.column("finish", "Finish", has_data: false),
    data_table.actions_column("Actions"),
  ]
  live rungs = List.filled_by(lines.size, position => Rung {
    id: id_of(lines[position].score.player),
    position,
  })

  live table = data_table.table(@rungs, rung => rung.id, @columns, is_paged: false)

  <data_table.Table
    class="ranking"
    table={@table}
    label="Scoreboard"
    empty="Nobody has a result for this letter yet."
    cards={false}
    tabindex="-1"
  >
    // The table's own body would draw only the rows in view, and a screen reader needs them all.
    view body() {
      for rung in @rungs key rung.id {
        line = lines.get(rung.position) else continue
        <Standing
          place={rung.position + 1}
          line={line}
          is_watched={line.score.player == watched}
          on.watch={on.watch(line)}
          on.remove={on.remove(value)}
        />
      }
    }
  </data_table.Table>
}

fn id_of(player: Player) -> Text {
  match player {
    :you => "you"
    :friend(name) => "friend {name}"
  }
}

view Standing(place: Int, line: Line, is_watched: Bool, on.watch, on.remove: Text) {
  live finish = line.score.finish

  <tr class="line" class.yours={line.score.player == :you} class.watched={is_watched}>
    <td class="place"><span>{place}</span></td>
    <td class="name" aria-label={if line.score.player == :you { "You, in this browser" }}>
      match line.score.player {
        :you => <span class="you">
          <Icon name={icons.user_round}/>"You"
        </span>
        :friend(name) => <bdi>{name}</bdi>
      }
    </td>
    <td class="finish">
      <strong>{@finish.moves.size.with_noun("move", "moves")}</strong>
      " "
      <span>{@finish.hint_count.with_noun("hint", "hints")}</span>
      if not @finish.is_first_try { " " <span class="retry">"retry"</span> }
    </td>
    <td class="buttons">
      <button
        id="watch-{place}"
        aria-label="Watch: {words.whose(line.score.player)} result"
        on.click={on.watch()}
      >
        <Icon name={icons.play}/><span class="wide-only">"Watch"</span>
      </button>
      if line.score.player is :friend(name) {
        <button class="icon" aria-label="Remove: {name}’s result" on.click={on.remove(name)}>
          <Icon name={icons.trash_2}/>
        </button>
      }
    </td>
  </tr>
}
