# Riffle the Shredded Letter

This is a puzzle in a web page. A friend types a note, and the page draws it on decorated paper and shreds it. You mend it without ever picking up a single strip: you can only cut the row, reverse one part, or riffle the two parts together like cards. True neighbors are taped when they meet, and from then on they fall as one card.

## Run it

You need Stet, and Node 22.15 or later. Run this in the project's folder, and open http://127.0.0.1:8080.

    stet run --watch

Stet's pages are experimental, and this one has only been tried in Chromium.

## Mend a letter

Slide the scissors to a gap, by dragging or with ← and →. Then choose one of the four cards, or press 1 to 4. The page opens on a letter from Aunt Bea, in 8 pieces, which three moves will mend.

1. The scissors start after piece 4. Press 1 for **Riffle**, and 5 pieces are left.
2. Press ← to go after piece 3, and then 2 for **Cut**. That leaves 4 pieces.
3. Press ← to go after piece 2, and then 1 for **Riffle**. The letter is whole, and the page says "Right on par!"

If you're stuck, **Hint** shows a next move, and **Numbers** marks where each strip belongs. The **Mailbag** has five more letters.

## Send a letter

1. Press **Write a letter**, and type a note, such as "Tea at four?"
2. Choose a paper and a number of strips, and press **Shred it**.
3. Press **Copy the link**, and paste it to a friend. Or press **Mend it here**, and hand them your device.

The letter is inside the link, after the `#`, so it isn't sent to the page's host. It's scrambled but not encrypted, so anyone who has the link can read it. Once your friend has mended it, **Send your result** gives them a link to send back, which puts their moves on your scoreboard.

## What is proved

`stet prove` proves these for every input. [The rules](#the-rules) explain the words that they use.

**Strips and moves**

- Every strip appears exactly once in a row, and there are no others.
- Taped strips never separate, by a move or by Undo. Undo is accepted just when the last move taped nothing.
- Strips are taped just when they were neighbors in the original and meet the right way around, however alike others look. Taping moves no strip.
- Each of the four moves does what the rules say. A legal move is always accepted, is counted once and changes the row, and any other changes nothing.
- Par is the length of a solution that was played through, with taping, from the dealt row to the whole letter. That's checked as each puzzle is made, and the check passes every true solution and no false one.
- When a list of moves is checked or restored, just those moves are played, or else the list is refused.
- No letter arrives mended, and any hint that's given is a legal move.
- The board at rest, the cards and the mailbag's pictures are laid out from just the pieces of the row that they're given, in order.

**Links**

- A link brings back exactly the letter or the result that was sent. No two letters share a link, and no link makes the code that decodes it panic.

**Saved games**

- A game keeps its tape until it's started over, which takes a yes unless the letter is mended.
- No save takes tape from a saved game, however far behind its tab is, and a save is refused only if it would. The exceptions are that Start over or taking over can replace any game after a yes, and Try again or taking over can replace a mended one.
- A saved game comes back with its moves, its tape, its count of hints, and whether this row has had one. Saving it keeps the best finish, puts the letter first, and leaves every other letter as it was, in the same order.
- A tab counts a hint once until the row changes, and counts the next one after that. Saving a hint never changes the saved moves.
- No letter leaves the mailbag except by Throw away, after a yes, and that takes just the one letter. Friends' letters are listed latest first, with none skipped.
- Opening a letter or a result only adds receipts. The letter comes first, the others stay in order, and the result is kept unless its name has one as good.
- A finish in an older save is looked for before a saved game is started over, a finish is entered or a result is saved. That it's the right letter's is only tested.

**Results**

- Every line of a scoreboard has been played through to the whole letter, whatever storage holds. A result is also checked against its own letter before it's saved, and no true one is refused.
- Lines are ranked as the rules say, with none left out, and no name is given a second line.
- No result is lost except to a better one of the same name, or by Remove or Throw away, after a yes. Remove takes just the one friend's, and Throw away just the one letter's.
- A finish is a first try just when the letter hasn't been marked as mended, started over or watched. Only Throw away takes those marks off, and a letter is only marked as watched after a yes.
- Opening or watching a result never changes a saved game, its hints or its best finish.
- A game that's taken over is exactly what the line's earlier moves make of the dealt row, with the line's count of hints, and the next hint adds one. It replaces your game without a yes only if that's mended or would lose no tape.
- Taking over changes no best finish and no other letter's game. It can't add a friend's result, count as a finish or remove a result.

**Changes that full storage held back**

- When they're added to another tab's saves, each game that the other tab changed keeps its moves and hints, and no stored receipt is dropped.
- On a scorecard that both tabs changed, neither's new results are lost except to ones as good, and what either removed stays gone.

The compiler also checks that the page sends nothing over the network, and that only one module uses storage. Only a letter's own screen and the Take over button can save a game or start one over, and only the mailbag can throw a letter away.

The proofs say nothing about a call that panics or never ends, so they assume that the shredder finishes. Those about saved games and results assume that saves succeed and come one at a time. Those about what the page may do, and when it has to ask, rest on Stet's experimental model of a page.

## What is only tested

Nothing else in this file is proved. The rest of what the page shows and does is left to the tests, apart from how the sounds sound, which isn't checked at all. These are the gaps that lie nearest to the proofs.

- **The page's use of the proved code.** That it makes the right change to the right letter and no other, saves after each, counts each press of Hint, and makes each mark that ends a first try. That it takes up the saved game when it should, and sends the finish that's on the board as the right try, even after a reload. That Take over from here does nothing until it's pressed, passes the right line and move, and leaves the scoreboard alone.
- **The shredder and the hints.** That the shredder always finds a puzzle with as many strips as were chosen, and that following the hints mends the letter. Their search is tried on every row of up to five pieces, and on a sample of longer ones.
- **Links.** That what's typed gets into a link's code, that the code gets into an address and out again, and that a damaged one is refused.
- **Storage.** That each receipt is written under its own key and read back in its turn. That a tab's held-back games, links and scorecards are saved once there's room, and that a letter that was thrown away stays gone.
- **Old links and saves.** That they give the same rows and results as ever. The tests pin twelve letters' links, one result's, the built-in letters, 400 more rows, and the text of several saves.
- **What's drawn.** That each strip is drawn once, in its place and the right way up, with its tape and its number, and that replays act out the right moves. The tests read that back from the pixels, at each size. That a note fits its paper, that no strip jumps in an animation, and that each screen fits a phone.

The moves, the taping, the ranking and the receipts are also tested against plainer models. Scripts in test/ drive a real Chromium, to try pages that sleep, tabs that act at once, a refused copy and a restart of the graphics.

## The rules

### Moves and par

- The scissors part the row, and each part must have a piece. Each card shows how the row would fall, but not what would be taped.
- **Riffle** takes a piece from the left part, then one from the right, and so on. The rest of the longer part follows. It needs two pieces on the left, or it would move nothing.
- **Cut** swaps the two parts.
- **Reverse left** and **Reverse right** spin that part around, so it ends up backward and upside down.
- Neighbors meet "the right way around" when the two edges of one cut touch. So two that are both upside down are taped, and a letter that comes together upside down is mended.
- A move counts when its pieces land, about a second after it's chosen, so leaving or reloading in between drops it.
- **Undo** only takes back a move that taped nothing. **Start over** asks first, and gives a fresh copy that's shredded the same way. **Try again** does that to a mended letter without asking.
- The result says how many hints you took. Asking again is free until the row changes, even after a reload.
- **Numbers** marks the ends of each piece, and a mark is dark and at the bottom if its piece is upside down. It also spells out the row for a screen reader.
- Par is the shorter of the solution that the shredder planted and one that a search found, so it can sometimes be beaten. At the end, your moves are set beside that solution, which you can watch and pause.
- Every picture comes back by itself if the browser's graphics restart.

### Notes, names and links

- A note has up to 240 characters and 10 lines, one of four papers, and 8 to 24 strips. Each paragraph runs the way that its first letter does.
- A character is one Unicode code point. So a family emoji of four people and three joiners counts as 7, and a letter with a separate accent as 2.
- A note is refused as blank if it has only spaces and Unicode's default ignorable characters, such as zero-width joiners, though those are welcome among visible ones. Any other character that leaves no ink, such as a control character or U+2800, is accepted.
- A result's name is trimmed, has up to 30 characters, and is refused if it's blank in that same way. The page remembers it. Names are matched exactly, so "Ann" and "ann" are two friends.
- Any run of `.` `,` `;` `:` `!` `?` `)` `]` at the end of a letter's, a result's or a scoreboard's address is ignored, since it may have been copied out of a sentence. Any other change makes a link damaged.

### A note that hasn't been sent

- It stays in its tab, through reloads, other screens and shredding, and goes when the tab is closed.
- It's wiped once its link is copied or opened by Mend it here, so that the next person at the device doesn't find it. It leaves its seed, a random number, in storage, and none of its words. The screen on which the link was copied can still show it, until the note is next changed.
- Copying from the link's field takes the whole link, whatever is selected. The page can't tell if the link is taken some other way, such as from a right-click menu, and then the note stays.
- **Write another** gives the note up, and asks first unless that very link has been copied since the last reload.

### The mailbag

- It has six built-in letters, and keeps each one that you open from a link, with its game and its best finish.
- It shows the 12 friends' letters that were opened or played last, and **Show older** adds the next 12. Opening a result puts its letter first, but looking at a scoreboard doesn't.
- **Throw away** asks first, and takes the letter with all of its results. The letter is then as new.

### Results

- A result's link carries the letter, a name, the moves, the count of hints, and whether it was a first try. Only the finish that's on the board can be sent.
- A link has room for 4,294,967,295 hints. A finish can only have more by taking over a made-up result, and the page then says that it can't be sent.
- A finish is a first try unless this browser had already mended the letter, started it over or watched a result for it, in any tab. That's settled as its last move lands. Any other finish is marked "retry".
- Opening the link plays the moves through. If they mend the letter, the result is saved and its scoreboard opens. If they don't, or the form would have refused the name, the link is called damaged and nothing is saved.
- **Names, hints and first tries are taken on trust,** since anyone can make a link that says what they like about those.
- Once a result is saved, the address becomes the scoreboard's own. So a reload or Back doesn't bring back a line that was removed, though opening its link again does.

### The scoreboard

- It has each name's highest-ranking result, and yours as "You". A friend who's called "You" gets a friend's line, and so does your own link if you open it.
- First tries rank above retries, then fewer moves, then fewer hints, and then whichever this browser had first.
- **Watch** acts a line's moves out, and **Pause** holds them still. Until you've mended the letter or agreed to watch, the scoreboard shows neither the note nor any move, and Watch asks first.
- **Remove** takes one friend's line, after a yes.
- **Take over from here** can be pressed from a line's second move until its replay ends. It opens your game at the row just before the marked move, and saves it at once. The line's earlier moves and its count of hints are then yours, and the finish is a retry. A message says whose moves they were, and a reload doesn't repeat it.
- Taking over asks first if your saved game isn't mended, and has a seam taped that the new row hasn't. The replay is paused for the question, and stays paused after a no. Moves that taped nothing, and hints, are replaced without asking.

### Saving

- Games and results are saved in the browser, apart from each other. Each link that's opened leaves a *receipt* under a key of its own, which stays until Remove or Throw away.
- A reload, Back or Forward shows the last game that was saved, and the tab's latest note, or an empty form if that was wiped.
- If the saved letters or results can't be read, they start afresh, with no warning.

### Two tabs

- If two tabs play the same letter, the later move's game is kept, with that tab's count of hints. But a move whose game lacks tape that the saved one has is dropped, and its tab takes up the saved game and says so. Undo and Try again count as moves here.
- A hint is saved only if its tab's moves are the saved ones, and that tab's count then replaces the saved count. So the saved count can be too low.
- Start over and taking over go by the saved game, whichever tab made it. After one of those, or Throw away, another tab can have less tape when it's reloaded or woken.
- Links that are opened together, in any number of tabs, are all kept, and count as having come in any order among themselves.
- **If two tabs are played in at the same instant, one's move, hint, finish or other press can be lost, with no warning,** since a browser has no lock on its storage. Opening a link can cause that only if it has to adopt a finish from an older save, or to save what full storage held back.

### Full storage

- The page warns that it couldn't save, and drops nothing to make room. Once the warning is dismissed, it comes back for each finish or link that can't be saved, but not for each move.
- What can't be saved stays in its tab, and the next change there saves it all once there's room. Until then it may not outlast a reload, and a first try can come back as a retry.
- That late save never undoes another tab's. If both changed one game, the saved one stands until a move replaces it, and a letter that was thrown away stays gone.

### Older links and saves

- They all still open, even a link whose note would now be refused as blank.
- A letter that was saved without results is past its first try only if it has a best finish. If its saved game is mended, that's adopted as your line, marked "retry". Opening the scoreboard does that, and so does taking over, which otherwise changes no line.
- A tab that still runs a version without results can't save over them. Its finish is a retry, its Start over doesn't end a first try, and its Throw away leaves the results.
- A tab that still runs a version without receipts doesn't see what they hold, and its Throw away leaves them.

## Known limits

- With less motion preferred, a move lands at once, so a double click on a card plays two moves.
- A middle click on Mend it here opens the letter, but doesn't wipe the note.
- The signature's field cuts a long paste with no message, and takes only 15 emoji.
- Throw away gives a first try back, and a move in an old tab can undo a takeover.
- A result that's opened while storage is full needs its link again after a reload.
- A huge made-up result slows the screens that count it, until it's removed.
- When Chromium is short of processes, Back can show an earlier draft than the latest, or an empty form. It doesn't show a wiped note, unless storage was too full to keep its seed.

## Working on the code

    stet prove          # proves the claims
    stet test           # runs the tests, some of them in Chromium
    stet test --scripts # also runs the scripts in test/
    stet release        # writes the site to site/dist

The code is in site/src. There, app.stet picks the screen, and has the claims about what the page may do. The tests share the steps in steps.tests, and the letters and moves in cases.tests. Those in desk only run with the rest, since by themselves they load nothing that package.stet's line on storage names.

| Folder | What it has |
|-|-|
| rules | Pieces, moves, taping, par, the shredder and the solver |
| letters | A letter, its draft, its link, and the built-in letters |
| art | The four papers, and setting a note in type |
| desk | Laying out, animating and painting the strips |
| replay | Acting out and listing moves, for both par and the scoreboard |
| play | The screen on which a letter is mended |
| write | The screen on which a note is written, and the unsent note |
| mailbag | The screen that lists the letters |
| results | A result, its link, its rank, the scoreboard and taking over |
| saving | What the browser remembers. Start at store.stet, which lists what's kept where |

A link holds a seed and not a row. So a change to the shredder changes the puzzles in links that have been sent, and the tests in letters/sent.tests then fail.

The page uses Stet's look, icons, dialogs and shortcuts. It leaves out these parts.

- `storage.records` would load the receipts after the page is drawn, and keep them apart from the games.
- extra/data_table brings in `markup.attribute_text`, an opt-out from the check that outside text can't become markup, which package.stet refuses. The scoreboard and the lists of moves need no sorting, filtering or paging.
- extra/undo restores any earlier value, and so would peel off tape.
- extra/gestures is for panning and zooming, and the scissors only need the pointer's position.
- A toast would cover the cards and then vanish, so messages stay in a line under the board.
- A slot's notice can't be brought back once it's dismissed, so the warning about full storage is the page's own.
