import icons { Icon }
import /site/src/letters/draft { Draft }
import /site/src/letters/letter { Letter, Level, Paper, max_sender_chars }

pub view DraftForm(edit draft: Draft, on.finish: Letter) {
  // Nobody is scolded for a blank note until they try to shred it.
  var has_tried = false
  live problem = if @has_tried or not @draft.is_blank() { @draft.problem() } else { none }

  fn submit() {
    @has_tried = true
    if @draft.finished() is some(letter) { on.finish(letter) } else { Window.focus("note") }
  }

  <form on.submit={submit()}>
    <label>
      "Your note"
      <textarea
        id="note"
        rows="4"
        dir="auto"
        autofocus
        placeholder="Something worth piecing together…"
        aria-describedby="note-help"
        value={edit @draft.note}
      ></textarea>
    </label>
    <small id="note-help">
      if @problem is some(problem) {
        <span role="alert">{problem}</span>
      } else {
        "{@draft.chars_left().with_noun("character", "characters")} left"
      }
    </small>
    <label>
      "Signed (optional)"
      <input dir="auto" maxlength={max_sender_chars} autocomplete="off" value={edit @draft.sender}/>
    </label>
    <fieldset>
      <legend>"Paper"</legend>
      for paper in Paper.all {
        <label class="choice">
          <input
            type="radio"
            name="paper"
            checked={@draft.paper == paper}
            on.change={@draft.paper = paper}
          />
          <span class="swatch swatch-{paper.name}"></span>
          {paper.label}
        </label>
      }
    </fieldset>
    <fieldset>
      <legend>"Strips"</legend>
      for level in Level.all {
        <label class="choice">
          <input
            type="radio"
            name="level"
            checked={@draft.level == level}
            on.change={@draft.level = level}
          />
          <strong>"{level.strip_count} "</strong>
          {level.label}
        </label>
      }
    </fieldset>
    <button class="primary"><Icon name={icons.scissors}/>"Shred it"</button>
  </form>
}
