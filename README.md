# Riffle the Shredded Letter

A puzzle in a web page. A friend types a note, and the page draws it on decorated paper and shreds it. You mend it without ever picking up a single strip: you can only cut the row, reverse one part, or riffle the two parts together like cards. True neighbors are taped when they meet, and from then on they fall as one card.

It's written in Stet, whose pages are experimental. It has only been tried in Chromium.

    stet run --watch    # serves it at http://127.0.0.1:8080, and needs Node 22.15 or later
    stet prove          # proves the claims
    stet test           # runs the tests, some of them in Chromium
    stet test --scripts # also drives the built site in Chromium, by the scripts in test/
    stet release        # writes the site to site/dist

## Playing

Slide the scissors to a gap, by dragging or with ← and →. Then choose a card, or press 1 to 4. Each card shows how the row would fall, but not what would be taped.

- **Riffle** takes a piece from the left part, then one from the right, and so on. The rest of the longer part follows. It needs two pieces on the left, or it would move nothing.
- **Cut** swaps the two parts.
- **Reverse left** and **Reverse right** spin that part around, so it ends up backward and upside down.

**Hint** shows a next move, and the result says how many you took. Asking again is free until the row changes, even after a reload. **Numbers** marks where each strip belongs, and also spells out the row for a screen reader. At the end, your moves are set beside the par solution, which you can watch and pause.

**Write a letter** makes a link to send, from a note of up to 240 characters and 10 lines, four papers, and 8 to 24 strips. The letter is inside the link, after the `#`, so it isn't sent to the page's host. It's scrambled but not encrypted, so anyone who has the link can read it. The **Mailbag** has six letters to start with, and keeps each one that you open from a link, with its game and its best finish, until you throw it away. It shows the 12 friends' letters that were opened or played last, and **Show older** adds the next 12. If the browser's storage is full, the page says so, and drops nothing to make room.

## Results

**Send your result,** on a mended letter, asks for a name of up to 30 characters, and remembers it. Its link carries the letter, the name, this finish's moves and count of hints, and whether it was a first try. A finish is a first try unless this browser had already mended the letter, started it over or watched a result for it, in any tab. Any other is marked "retry".

Opening the link plays the moves through from the dealt row, with taping. If they mend the letter, the result is saved, the letter comes first in the mailbag, and its scoreboard opens. Otherwise it's called damaged, and nothing is saved. **Names, hints and first tries are taken on trust:** anyone can make a link that says what they like about those. Opening or watching a result never changes your own moves, tape, hints or best finish.

The **scoreboard** has each name's highest-ranking result, and yours as "You". First tries rank above retries, then fewer moves, then fewer hints, then whichever this browser had first. **Watch** acts a line's moves out. Until you've mended the letter or agreed to watch, the scoreboard shows neither the note nor any move, and Watch asks first. **Remove** takes one friend's line, after a yes. Throw away takes all of a letter's results, and it's then as new.

**Take over from here,** beside Pause, can be pressed from a line's second move until its replay ends. It opens your game at the row just before the marked move, and saves it at once. That line's earlier moves and its count of hints are then yours, and the finish is a retry. It changes no line of the scoreboard, no best finish and no other letter's game. **It asks first if it would cost you tape:** that is, if your saved game isn't mended, and has a seam taped that the row you'd take over hasn't.

## Where the brief was open

- "The right way around" means that the two edges of one cut touch. So neighbors that are both upside down are taped too, and a letter that comes together upside down counts as mended.
- Since taped strips never separate, Undo only takes back a move that taped nothing. Start over gives a fresh copy, shredded the same way.
- Par is the shorter of the solution that the shredder planted and one that a search found. It may not be the shortest there is.
- A note is refused as blank if it has only spaces and what Unicode calls default ignorable characters, such as zero-width spaces and joiners. They're welcome among visible ones. The rule doesn't look at what's drawn, so a note of some other character that leaves no ink, such as a control character or the blank Braille pattern U+2800, is still shredded. Links that were sent before this rule still open.
- A character is one Unicode code point, however it's drawn. So a family emoji of four people and three joiners counts as 7, and a letter with a separate accent as 2.
- Any run of `.` `,` `;` `:` `!` `?` `)` `]` at the very end of a letter's, a result's or a scoreboard's address is ignored, since a link that's copied out of a sentence may have one. Any other change makes a link damaged.
- A note that's being written stays in its tab, through reloads and other screens, and through shredding. It's wiped once its link is copied or opened by Mend it here, so that the next person at the device doesn't find it. It also goes when the tab is closed. The page can't tell if the link is taken some other way, such as from Mend it here's right-click menu, and then the note stays.
- After Back or Forward, the page shows the tab's latest note, or an empty form if it was wiped, and the latest saved game, as a reload would. The screen on which a link was copied can still show it, until the note is next changed. A wiped note leaves its seed, a random number, in the browser's storage, and none of its words.
- Write another gives the note up, and asks first unless that very link has been copied. Copying from the link's field takes the whole link, whatever is selected. A reload forgets which links were copied, so the page then asks again.
- A move counts when its pieces land, about a second after it's chosen, so leaving or reloading in between drops it.
- Games are saved in the browser. If two tabs play the same letter, the later move's game is the one that's kept, with that tab's count of hints, unless it lacks tape that the saved game has. Then the move is dropped, and that tab takes up the saved game and says so. Undo and Try again count as moves here, and a hint doesn't. Start over asks first, and gives up the saved game whichever tab made it.
- What can't be saved stays in its tab, and the next change there saves it all once there's room. It never undoes what another tab saved meanwhile: if both changed one game, the saved one stands until a move replaces it by the rule above, and a letter that was thrown away stays gone. Once the warning is dismissed, it comes back for each finish or link that can't be saved, but not for each move.
- A name is trimmed, is blank by the rule for notes, and has its characters counted as a note's are. Names are matched exactly, so "Ann" and "ann" are two friends. A friend may be called "You", and so gets a friend's line, as does your own link if you open it. A link whose name the form would have refused is damaged.
- Links that are opened together, in any number of tabs, are all kept, and count as having come in any order among themselves. Each leaves a *receipt* in storage under a key of its own, which stays until Remove or Throw away. A tab that still runs the page from before receipts doesn't see what they hold, and its Throw away leaves them.
- Once a result is saved, the address becomes the scoreboard's own, so that a reload or Back doesn't bring back a line that was removed. Opening the result's link again does. Looking at a scoreboard doesn't move its letter in the mailbag.
- Whether a finish is a first try is settled as its last move lands, so watching a result afterward doesn't change it. Only the finish that's on the board can be sent.
- A letter that was saved before there were results is past its first try only if it has a best finish, and its saved game, if mended, is a retry.
- Taped strips never separate, so taking over gives up tape only as Start over and Try again do: after a yes, or from a mended letter. The replay is paused for the question, and stays paused after a no. Moves that taped nothing, and hints, are replaced without asking. It's the saved game that counts, whichever tab made it. The message about whose moves they were isn't saved, so a reload doesn't repeat it.
- A link has room for 4,294,967,295 hints. Only by taking over a made-up result can a finish have more, and Send your result then says that it can't be sent.
- Results are stored apart from games, so even a tab that still runs the page from before results can't save over them. A finish in such a tab is a retry. Its Start over doesn't end a first try, and its Throw away leaves the results.

## Known limits

- With less motion preferred, a move lands at once, so a double click on a card plays two moves.
- A middle click on Mend it here opens the letter, but doesn't wipe the note.
- The signature's field cuts a long paste with no message, and takes only 15 emoji.
- Throw away gives a first try back, and a move in an old tab can undo a takeover.
- A result that's opened while storage is full needs its link again after a reload.
- A huge made-up result slows the screens that count it, until it's removed.

## The rules it keeps

### Proved

These hold for every row and every move (site/src/rules).

- **Every strip appears exactly once** in a row, and there are no others.
- **Taped strips never separate,** by a move or by Undo. Undo is accepted just when the last move taped nothing.
- **Strips join only if they were neighbors in the original,** and lie the right way around. Taping moves no strip. The rules know a strip by its number and never see its picture, so looking alike counts for nothing.
- **Neighbors that meet the right way around are always taped.**
- **Each of the four moves does what's described above.** A move is legal just when both parts have a piece, and a riffle has two on the left. A legal move is always accepted, counted once and changes the row, and any other changes nothing.
- **Par is the number of moves in a solution that was played through with taping in effect,** from the row that the solver is dealt to the whole letter. The solution is checked as each puzzle is made, and it's proved that no false one gets past the check and no true one is refused.
- When a list of moves is checked or restored, just those moves are played from the given row, or else the list is refused. Acting them out on the screen is only tested.
- No letter arrives mended, and any hint that's given is a legal move.

The next two lists assume that saves succeed, and come one at a time. Full storage, or two tabs that save together, can still lose things: see [Where the proofs stop](#where-the-proofs-stop).

These hold for the game that the page keeps (play/game.stet, saving/journal.stet and app.stet).

- **A game keeps its tape** until it's started over, and the page only starts one over if the letter is mended or you've said yes.
- **No letter leaves the saved mailbag** except by Throw away, after a yes, and that takes just the one letter.
- **No save takes tape from a saved game,** however far behind its tab is, and a save is refused only if it would. There are two exceptions. After a yes, Start over or taking over can replace any game. Without one, Try again or taking over can replace a mended game.
- **A saved game comes back just as it was,** with its moves, its tape, its count of hints, and whether this row has had one. Saving it keeps the letter's best finish and puts the letter first. Every other letter stays as it was, in the same order.
- **Opening a letter or a result only adds receipts,** so it has nothing to save over another tab's, apart from the two cases under [Where the proofs stop](#where-the-proofs-stop). The letter then comes first, and the result is on its scorecard unless its name has one as good. That a receipt is written under its own key, and read back in its turn, is only tested.
- The friends' letters are listed latest first, with none skipped. That the screen shows 12 of them, and 12 more at each press, is only tested.
- **A hint is counted once** until the row changes, and the next one after that is counted too. That's proved of one tab's count, and that each press of Hint reaches it is only tested.
- Saving a hint never changes the saved moves. With a letter open in two tabs, the saved count can still be too low: a hint isn't saved if its tab's moves differ from the saved ones, and otherwise that tab's count replaces the saved count.

These hold for results (site/src/results, saving and app.stet).

- **Every line of a scoreboard has been played through,** with taping, from its puzzle's dealt row to the whole letter, whatever storage holds. A result is also checked against its own letter before it's saved, and no true one is refused by that check.
- **Opening or watching a result never changes a saved game,** its hints or its best finish. Putting its letter first leaves the others in order.
- **A game that's taken over is exactly what that line's earlier moves make of the dealt row,** as it's saved and read back. It has the line's count of hints, and the next hint adds one. That the button passes the right letter, line and move is only tested.
- **Taking over changes no best finish and no other letter's game.** It replaces your saved game without a yes only if that game is mended or would lose no tape.
- **Taking over can't add a friend's result, count as a finish or remove a result.** That the scoreboard is the same afterward is only tested. It can add one line: a finish of yours that was saved by an older version of the page, which opening the scoreboard would add too.
- **A result's link brings back exactly the result that was sent,** and no link makes the code that decodes it panic.
- **Lines are ranked as described above,** with none left out, and those that tie stay in the order that they came. A result takes the place of its name's only by outranking it, and no name is given a second.
- **No result is lost** except to a better one of the same name, or by Remove or Throw away, after a yes. Remove takes just the one friend's, and Throw away just the one letter's.
- **A finish is a first try** just when the letter hasn't been marked as mended, started over or watched. Only Throw away takes those marks off, and a letter is only marked as watched after a yes. It's only tested that the page makes each mark, and that a finish is still sent as the right try after a reload.

When changes that full storage held back are added to what another tab has saved (saving/memory.stet):

- Each game that the other tab changed keeps its moves and hints, and no stored receipt is dropped.
- On a scorecard that both changed, neither's new results are lost except to ones as good, and what either removed stays gone.
- That this tab's own games and links are then saved, that each scorecard is merged in that way, and that a letter that was thrown away stays gone, are only tested.

And outside the game:

- **A link brings back the letter that was written.** No two letters share a link, and no link makes the code that reads it panic.
- The board at rest, the cards and the mailbag's pictures are laid out from just the pieces of the row that they're given, in the right order. It's only tested that they're given the right row, and where and which way up each piece is drawn.

The compiler also checks that the page sends nothing over the network, and that only one module uses storage. Only a letter's own screen and the Take over button can save a game or start one over, and only the mailbag can throw a letter away. That the button does nothing until it's pressed is only tested.

### Where the proofs stop

- They say nothing about a call that panics or never ends. In particular, they assume that the shredder finishes.
- play/keeper.stet holds the page's game. It's only tested that it changes the game by the proved methods alone, saves after each, and takes up the saved game just when a save is refused or Back or Forward wakes the page.
- The claims about saved letters and results are about each kind of change, such as a move or Remove. It's only tested that the page makes the right change to the right letter, that saving/saved.stet makes no others, and that the finish that's sent is the one on the board.
- A reload, Back or Forward brings back the last game that was saved. That can have less tape than this tab had, if another tab has since started the letter over, taken over a line or thrown the letter away.
- **If two tabs are played in at the same instant, one's move, hint or finish can be lost, with no warning,** since a browser has no lock on its storage. The same goes for what else is pressed, such as Remove. Opening a link can do that only if it has to note a finish from before there were results, or to save what full storage held back.
- **What's done while storage is full may not outlast a reload.** The page warns of that. Games and results are saved separately, so a first try can come back as a retry.
- When Chromium is short of processes, it can give a page an old copy of its tab's storage. Back can then show an earlier draft than the latest, or an empty form. It doesn't show a wiped note, unless storage was too full to keep its seed.
- If the saved letters or results can't be read, they start afresh, with no warning.
- The claims about links are about the code after `#letter=` or `#result=`. It's only tested that what's typed in a form gets into that code, and that the code gets into an address and out again.
- The claims about what the page may do, and when it has to ask first, rest on Stet's model of a page, which is experimental.

### Only tested

- That the shredder always finds a puzzle, with as many strips as were chosen, and that following the hints always mends the letter. The search behind them is tried on every row of up to five pieces, and on a sample of longer ones.
- That links already sent, and games already saved, still give the same rows. The tests pin twelve links, which cover every size and paper, as well as the mailbag, a checksum of 400 more rows, and one saved game.
- That a damaged link is refused, and so is a blank note or name, and that punctuation after a link is ignored. One result's link is pinned.
- That the scoreboard shows no note or move before it should, in its text or its labels. That a watched result is shown with its tape, which is read back from the pixels, and that Pause holds it still.
- That Take over from here can be pressed just when it should, opens the game with its message, and makes the finish a retry. The row is read back from the pixels.
- That links opened together are all kept, and cost nothing that another tab does just then. A script opens them in Chromium's tabs.
- That saves from before results count as described above, and that results outlast reloads and other tabs' saves.
- That Back and Forward show the latest note and game. A script tries that in Chromium, on pages that it kept asleep.
- That a note is kept while it's being written, and wiped in the ways given above, and that Write another asks when it should.
- That opening a letter saves it, and that full storage costs none of those that were saved. That a tab saves again once there's room, and warns when it should.
- That a note fits its paper, that each paragraph runs the way its first letter does, and that no strip jumps or goes missing in an animation.
- That each strip is drawn once, in its place and the right way up. Tests read the board, the cards, the mailbag's pictures and the writer's back from their pixels, at 8, 12, 16 and 24 strips, and compare each strip with the uncut letter.
- That every picture comes back by itself after the browser's graphics restart. A script restarts Chromium's under each screen.
- That the par solution is shown with its tape. The board is read back before each of its moves, at each size.
- That Numbers marks just the ends of each piece, each with its own strip's number, and is dark and at the bottom if the piece is upside down. The tests learn each number's shape from the starting row.
- All else that the page shows and does: the figures, par among them, the pointer, the keys, reloading, two tabs at once, and fitting a phone.

The moves, the taping and the ranking are also tested against a second, plainer version of the rules. How the sounds sound isn't checked at all.

## The code

It's all in site/src.

| Folder | What it has |
|-|-|
| rules | Pieces, moves, taping, par, the shredder and the solver |
| letters | A letter, its draft, its link, and the mailbag's letters |
| art | The four papers, and setting a note in type |
| desk | Laying out, animating and painting the strips |
| play, write, shelf | The screens for mending, writing and the mailbag |
| results | A result, its link, its rank, and the scoreboard |
| saving | What the browser remembers |

The scripts in test/ try what a page test can't: pages that sleep, tabs that really act at once, and a restart of the graphics.

A link holds a seed and not a row. So a change to the shredder changes the puzzles in links that have been sent, and the tests in letters/sent.tests then fail.

The page uses Stet's look, icons, dialogs and shortcuts. Receipts are plain keys and not `storage.records`, which load after the page is drawn and are kept apart from the games. The scoreboard is a plain table, because extra/data_table's views bring in an opt-out from the check that outside text can't become markup or code (`markup.attribute_text`), which package.stet now refuses. It needs none of that package's sorting or paging. The page leaves out extra/undo, which restores any earlier value and so would peel off tape, and extra/gestures, which is for panning and zooming, where the scissors only need the pointer's position. The two lists of moves are read side by side, and aren't a table to sort or filter. Messages stay in a line under the board, since a toast would cover the cards and then vanish. The warning that games or results weren't saved is the page's own, since a slot's notice can't be brought back once it's dismissed.
