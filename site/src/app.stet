import router
import site
import widgets/dialog
import ./frame { Frame }
import ./mailbag/mailbag { Mailbag }
import ./places
import ./play/game { Game }
import ./play/play { Play }
import ./results/scoreboard { Arrival, Scoreboard }
import ./results/scorecard { Scorecard }
import ./results/takeover { TakeOverButton }
import ./saving/journal { Journal }
import ./saving/memory { Memory }
import ./saving/receipts { Receipts }
import ./saving/saved
import ./saving/scorebook { Scorebook }
import ./write/write { Write }

// The page can be hosted in any folder.
const config = site.Config { base: "./" }

// A game's tape is only given up once the letter is mended, or the solver has agreed.
claim before Game.start_over(game) { game.attempt.row.is_whole() or dialog.confirm returned true }
claim before saved.start_over(_) { dialog.confirm returned true }
claim never uses Journal.start_over except [saved.start_over, Journal.try_again]

// A letter only leaves the mailbag once the solver has agreed to throw it away.
claim before saved.forget(_) { dialog.confirm returned true }
claim never uses Journal.forget except [saved.forget]
claim never uses Receipts.forget except [saved.forget]

// The same goes for a friend's result, which can also be removed by itself.
claim before saved.remove_result(_, _) { dialog.confirm returned true }
claim never uses Scorecard.remove except [saved.remove_result]
claim never uses Receipts.remove_result except [saved.remove_result]
claim never uses Scorebook.forget except [saved.forget]

// A letter is only given away once the solver has agreed to watch.
claim before saved.give_away(_) { dialog.confirm returned true }
claim never uses Scorecard.give_away except [saved.give_away]

// A saved game is only changed on the screen where it's played or by the button that takes over,
// and only thrown away from the mailbag. So opening or watching a result can't touch one.
claim never uses Journal.record except [Play, TakeOverButton]
claim never uses Journal.start_over except [Play, TakeOverButton]
claim never uses Journal.forget except [Mailbag]

// A result only comes from a link or a finish, and package.stet keeps Remove to its own screen. So
// taking over neither enters nor removes one.
claim never uses Memory.receive except [Arrival]
claim never uses Receipts.add except [Memory.receive, Memory.bring_forward, Memory.change_your_line]
claim never uses Scorecard.receive except [Receipts.entered_on]
claim never uses Scorecard.finish except [Play]

// A finish in an older save is adopted before its game is started over or a result takes a turn.
claim before Journal.start_over(_, _) { Memory.adopt_older_finish called }
claim before Scorecard.finish(_, _, _) { Memory.adopt_older_finish called }
claim before Memory.receive(_, _) { Memory.adopt_older_finish called }

// Every game starts from what was saved, and no letter is sent anywhere.
claim never uses Game.resumed except [Journal.game]
claim never uses Game.taken_over except [Journal.take_over]
claim never uses network

live place = places.place_at(router.fragment())

view Page() {
  match @place {
    :reading(letter) => <Play key={letter} letter={letter}/>
    :receiving(checked) => <Arrival key={checked.report} checked={checked}/>
    :comparing(letter) => <Scoreboard key={letter} letter={letter}/>
    :browsing => <Mailbag/>
    :writing => <Write/>
    :damaged_link => <DamagedLink subject="letter"/>
    :damaged_result => <DamagedLink subject="result"/>
  }
}

view DamagedLink(subject: Str) {
  <Frame>
    <main class="notice">
      <h1>"This {subject} was damaged in the post"</h1>
      <p>
        "Part of its link is missing or has been changed. Ask your friend to send the whole link again."
      </p>
      <a class="button primary" href="#">"Mend another letter"</a>
    </main>
  </Frame>
}
