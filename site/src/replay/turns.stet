// A list of moves, which marks the one that's being acted out.
import /site/src/rules/attempt { Attempt }

pub view Turns(title: Str, attempt: Attempt, current: Int? = none) {
  <div>
    <h3>{title}</h3>
    <ol aria-label={title}>
      for i, turn in attempt.turns key i {
        <li aria-current={if current == i { "step" }}>
          <span>"{turn.move.shuffle.label} " <small>"after piece {turn.move.gap}"</small></span>
          if turn.join_count() > 0 { <span class="tape">"{turn.join_count()} taped"</span> }
        </li>
      }
    </ol>
  </div>
}
