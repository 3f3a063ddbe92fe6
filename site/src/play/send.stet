// Asks for a name, and then shows the link that carries this finish.
import widgets/dialog
import /site/src/letters/letter { Letter }
import /site/src/places
import /site/src/results/finish { Finish }
import /site/src/results/name { Name, name_from, name_problem }
import /site/src/results/report { Report, has_room_for }
import /site/src/saving/preferences
import /site/src/share { ShareLink }
import ./words

pub view SendResult(letter: Letter, finish: Finish, on.close) {
  var signed: Name? = none

  <dialog.Dialog aria-label="Send your result" on.close={on.close()}>
    <div class="send">
      <hgroup><h2>"Send your result"</h2><p>{words.sending(finish)}</p></hgroup>
      if not has_room_for(finish) {
        <p>"That’s more hints than a link can carry, so this result can’t be sent."</p>
        <button on.click={on.close()}>"Done"</button>
      } else if @signed is some(name) {
        <ShareLink
          address={places.address_of_result(Report { letter, name, finish: copy finish })}
          caution="The letter and your moves are inside the link, so anyone who has the link can see them."
        >
          <div class="others">
            <button on.click={@signed = none}>"Change the name"</button>
            <button on.click={on.close()}>"Done"</button>
          </div>
        </ShareLink>
      } else {
        <NameForm on.sign={@signed = value} on.cancel={on.close()}/>
      }
    </div>
  </dialog.Dialog>
}

view NameForm(on.sign: Name, on.cancel) {
  var typed = preferences.name
  var has_tried = false

  live problem = if @has_tried { name_problem(@typed) } else { none }

  fn submit() {
    @has_tried = true
    name = name_from(@typed) else return Window.focus("name")
    preferences.keep_name(name)
    on.sign(name)
  }

  <form on.submit={submit()}>
    <label>
      "Your name"
      <input id="name" dir="auto" autofocus autocomplete="off" value={edit @typed}/>
    </label>
    if @problem is some(problem) { <small role="alert">{problem}</small> }
    <div class="others">
      <button type="button" on.click={on.cancel()}>"Cancel"</button>
      <button class="primary">"Make the link"</button>
    </div>
  </form>
}
