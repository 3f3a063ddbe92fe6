# Reviews

## 2027-01-09, of 086306d

Three bugs, and each needs two tabs. I found none in one tab, and none in the moves, the taping or par.

### What I tried

All but the second of these were on the built site, in Chromium.

- 22 random sessions on Aunt Bea's letter, 843 steps in all, against a model of my own: moves, hints, Undo, Start over, Try again, reloads, opening and removing results, 57 takeovers and 58 finishes. Every row, count, rank and first try matched.
- 2,000 random seeds, 500 at each size, each with up to 59 random moves. Hints then mended every one, in 15 moves at most.
- Double presses of Take over and Try again at nine screen sizes, changing lines in mid-replay, removing a line during Take over's question, and coming Back to a page that had slept.
- The longest notes, signatures and names, in emoji, Chinese and Hebrew, and text that looks like markup or a link. Each was sent, mended and sent back.
- A result of 149,703 moves, which opens in a second, and 30 letters of 24 strips.
- Storage that's full, blocked or cut short, and tabs that have fallen behind or save together.

### Bugs, worst first

Cy, Bo and Dee are the results in TICKET.md, for Aunt Bea's letter.

**1. Links that are opened together lose each other's results and letters, with no warning.**

- Input: in a fresh browser, open Cy's, Bo's and Dee's links in three tabs at once, as opening a folder of bookmarks does.
- Right answer: three lines. README.md says that opening a link saves its result, and that no result is lost except to a better one, Remove or Throw away.
- It did: one line was left after a reload, in 10 tries of 10. In the four that I looked at closely, all three tabs showed only Dee. Their addresses had become the scoreboard's, so a reload doesn't bring the others back. Two letters' links that were opened at once left one letter in the mailbag, also 10 times of 10.
- README.md allowed for losing a game's save that comes "within a few milliseconds" of another. With two results, one was lost every time that the links were opened 20 ms apart, half the time at 40 ms, and never at 60 ms.

**2. A tab whose save once failed can stop saving for good, though there's room again, and not say so.**

- Input: open Aunt Bea's letter, and fill the site's storage (I used other keys). Play Reverse left 1, and dismiss the warning. Free the storage, and open any friend's letter in a second tab. In the first tab, play Reverse left 1, Riffle 4, Cut 3 and Riffle 2, and reload.
- Right answer: the mended game, or else a warning that those four moves weren't saved. README.md says that the page says so when full storage costs a save, and here it's no longer full.
- It did: it said "Mended in 5 moves" with no warning, and the reload gave the dealt row with 0 moves. The game is also lost if the second tab makes the room by Throw away, and the envelope then says "Not started". That time the warning did come back at the last move. With Throw away in the first tab, the game is kept.

**3. Pressing Hint in a second tab can lower the saved count of hints.**

- Input: in one tab, play Riffle 4. In another, open Bo's result, which has 2 hints, and take over at move 2. Press Hint in the first tab. Reload the second, and play Cut 3 and Riffle 2.
- Right answer: 3 hints, or 2 if that tab's hint is ignored. The ticket says that the count becomes the result's and the next Hint adds one. README.md says that only a move puts its tab's count in place of the saved one, and that a hint isn't a move.
- It did: "Mended in 3 moves, with 1 hint."
- It needs no takeover. Open the letter in two tabs. In one, press Hint, Reverse left 1, Hint, Undo and Hint, which saves 3. Press Hint in the other. After a reload, the first tab's finish is sent as "3 moves and 1 hint, on a first try".

### For the owner to decide

I saw each of these. README.md or its claims allow them, but they could hurt someone.

- **A first try that hasn't been sent is easily lost for sending.** Mend a letter, watch a friend's line and press Take over. The mended game goes without a question. "You" still shows the first try, but only the finish on the board can be sent, and the same moves are now a retry. Try again does the same. Should "You" be sendable?
- **Throw away gives a first try back.** Watch a result, throw the letter away and open it again: the finish is sent as a first try. So is a taken-over game's, if another tab throws the letter away meanwhile, though the ticket says that it's a retry.
- **An old tab can undo a takeover.** Play Riffle 4 in one tab. In another, take over Dee at move 2, and agree to give up your game. One move in the first tab brings that game back, and the taken-over one is gone, with no word in either tab.
- **A hint in a tab that has fallen behind is free.** It's shown but never saved, so after a reload the finish is sent with 0 hints.
- **A result that's opened while storage is full needs its link again.** The page warns, but it has already changed the address, so a reload loses the result. A first try that's finished then can come back as a retry, even once there's room. One made-up result of 149,703 moves, in a link of 200,000 characters, leaves only 3 KB of storage free.
- **Saved text that's cut short empties the mailbag and every scoreboard, with no message.** The old text is kept under another key, but the page offers no way back to it.

## 2027-01-09, of e895d4a

Three more bugs, each in one tab. Two need the browser's Back, and one needs its graphics to restart. The code hasn't changed since the review above, so I didn't try that one's bugs again.

### What I tried

All but the last of these were on the built site, in Chromium.

- Keeping and wiping a note: Back and Forward, leaving the site, Ctrl+Z, Edit the note, and four ways to click Mend it here.
- Twelve odd notes, looked at as drawn: tabs, stacked accents, soft hyphens, a long address, one dot, and ten lines with a very long last one.
- Hosting in a folder with a query in the address, from writing a letter to taking over its result, and links with text stuck to their ends.
- Keys during Start over's question, Back from Throw away's and Write another's, the number pad, and French and Russian keyboards.
- Tapping each of 23 gaps on a phone, turning it in mid-move, double presses, less motion, and a game with the sound on.
- Restarting the browser's graphics, and 100 visits to the mailbag, over which memory hardly grew.
- 2,000 seeds, 500 at each size, with one reversal and then hints that remembered nothing, as if the page were reloaded before each. All were mended, in 15 moves at most.

### Bugs, worst first

**1. Back shows a note that was wiped, and can save an old draft over a newer one.**

- Input: open `#write`, and type "The ring is in the piano". In the same tab, go to another site, and then open `#write` by its address, as a bookmark would. The note has been kept. Press Shred it and Copy the link, and go Back twice.
- Right answer: an empty form. README.md says that the note is wiped once its link is copied, "so that the next person at the device doesn't find it".
- It did: the whole note was in the form. So it was after Mend it here and three Backs, where it's the solver who finds it.
- It needs no other site. In place of leaving, open a friend's link to which a chat app has added a query, as `?fbclid=1#letter=GF0X4InbQudc9shCPgwMWIXqwOiFAFx5rSVn`, and press Write a letter. The note came back in 6 tries of 6, three by each way. Without the query, it stayed wiped.
- Words can be lost too. Type "Dear Ann,", open that link, press Write a letter, and add " meet me at six". Go Back twice, choose Night paper, and reload. The note was "Dear Ann,", 4 times of 4, though README.md says that it stays in its tab. The rest was gone from storage, but going Forward twice still showed it.

**2. Back shows a game without its tape, and its finish is then sent without its hints.**

- Input: open Aunt Bea's letter. In the same tab, go to another site, and then open the letter by its address. Press Hint, play Riffle 4, and press Hint. Go Back twice.
- Right answer: the game as it was left, with 5 pieces, 1 move and 2 hints. Taped strips never separate, and README.md says that the result tells how many hints you took. It makes an exception for two tabs, but this is one.
- It did: it showed the dealt row, with 8 pieces and 0 moves. After Riffle 4, Cut 3, Riffle 2 and a reload, Send your result said "3 moves and 0 hints, on a first try", 3 times of 3. In a like game, a move that lacked the saved tape was dropped with "This letter had more tape in another tab", though there was no other.
- Going straight Back from the other site keeps the game and both hints.

**3. If the browser's graphics restart, the letter goes blank and stays blank.**

- Input: in a Chromium whose canvas is accelerated, open Aunt Bea's letter and play Riffle 4. Restart the graphics process, and play Cut 3 and Riffle 2. I forced the restart by DevTools' `Browser.crashGpuProcess`, with the flags `--enable-gpu --use-gl=angle --use-angle=swiftshader --ignore-gpu-blocklist --enable-gpu-rasterization`. A graphics driver's reset should do the same, but I couldn't try one, or tell how often a user would meet it.
- Right answer: the strips with their paper and writing, once the page can draw again. SPEC.md says that the letter becomes readable bit by bit.
- It did: the moves were played, and the tape and scissors were drawn, but every strip on the board and the cards was plain gray, in 2 tries of 2. It said "The letter is whole again" under a blank sheet. A reload brings the picture back and loses nothing, but the page doesn't say so.

### For the owner to decide

I saw each of these. Nothing clearly rules them out, but they could hurt someone.

- **For someone who prefers less motion, a double click on a card plays two moves.** For anyone else it plays one. On Aunt Bea's letter, a double click on Riffle 3 tapes with its second move too, so only Start over takes that back, and it ends the first try.
- **A middle click on Mend it here opens the letter, but doesn't wipe the note.** Ctrl+click does wipe it. Alt+click wipes it without opening the letter. README.md names only the right-click menu.
- **A whole link with "." or ")" stuck to its end is called damaged,** as when it's copied out of a sentence. The page says to ask for the link again.
- **A long signature that's pasted is cut with no message.** "With all my love, Grandma and Grandpa" is sent as "With all my love, Grandma and". The field also stops at 15 emoji, where a result's name takes 30.
- **Back from Throw away's question leaves a notice over Hint, Numbers and Start over,** at 1280 by 800. It can be dismissed, but otherwise follows you to the next screen.
