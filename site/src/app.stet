import router
import site
import ./frame { Frame }
import ./places
import ./play/play { Play }
import ./shelf/shelf { Shelf }
import ./write/write { Write }

// The page can be hosted in any folder.
const config = site.Config { base: "./" }

live place = places.place_at(router.fragment())

view Page() {
  match @place {
    :reading(letter) => <Play key={letter} letter={letter}/>
    :browsing => <Shelf/>
    :writing => <Write/>
    :damaged_link => <DamagedLink/>
  }
}

view DamagedLink() {
  <Frame>
    <main class="notice">
      <h1>"This letter was damaged in the post"</h1>
      <p>
        "Part of its link is missing or has been changed. Ask your friend to send the whole link again."
      </p>
      <a class="button primary" href="#">"Mend another letter"</a>
    </main>
  </Frame>
}
