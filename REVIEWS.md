# Reviews

## 2027-01-09, of 086306d

Three bugs, and each needs two tabs. I found none in one tab, and none in the moves, the taping or par.

### What I tried

All but the second of these were on the built site, in Chromium.

- 22 random sessions on Aunt Bea's letter, 843 steps in all, against a model of my own: moves, hints, Undo, Start over, Try again, reloads, opening and removing results, 57 takeovers and 58 finishes. Every row, count, rank and first try matched.
- 2,000 random seeds, 500 at each size, each with up to 59 random moves. Hints then mended every one, in 15 moves at most.
- Double presses of Take over and Try again at nine screen sizes, changing lines in mid-replay, removing a line during Take over's question, and coming Back to a page that had slept.
- The longest notes, signatures and names, in emoji, Chinese and Hebrew, and text that looks like markup or a link. Each was sent, mended and sent back.
- A result of 149,703 moves, which opens in a second, and 30 letters of 24 strips.
- Storage that's full, blocked or cut short, and tabs that have fallen behind or save together.

### Bugs, worst first

Cy, Bo and Dee are the results in TICKET.md, for Aunt Bea's letter.

**1. Links that are opened together lose each other's results and letters, with no warning.**

- Input: in a fresh browser, open Cy's, Bo's and Dee's links in three tabs at once, as opening a folder of bookmarks does.
- Right answer: three lines. README.md says that opening a link saves its result, and that no result is lost except to a better one, Remove or Throw away.
- It did: one line was left after a reload, in 10 tries of 10. In the four that I looked at closely, all three tabs showed only Dee. Their addresses had become the scoreboard's, so a reload doesn't bring the others back. Two letters' links that were opened at once left one letter in the mailbag, also 10 times of 10.
- README.md allowed for losing a game's save that comes "within a few milliseconds" of another. With two results, one was lost every time that the links were opened 20 ms apart, half the time at 40 ms, and never at 60 ms.

**2. A tab whose save once failed can stop saving for good, though there's room again, and not say so.**

- Input: open Aunt Bea's letter, and fill the site's storage (I used other keys). Play Reverse left 1, and dismiss the warning. Free the storage, and open any friend's letter in a second tab. In the first tab, play Reverse left 1, Riffle 4, Cut 3 and Riffle 2, and reload.
- Right answer: the mended game, or else a warning that those four moves weren't saved. README.md says that the page says so when full storage costs a save, and here it's no longer full.
- It did: it said "Mended in 5 moves" with no warning, and the reload gave the dealt row with 0 moves. The game is also lost if the second tab makes the room by Throw away, and the envelope then says "Not started". That time the warning did come back at the last move. With Throw away in the first tab, the game is kept.

**3. Pressing Hint in a second tab can lower the saved count of hints.**

- Input: in one tab, play Riffle 4. In another, open Bo's result, which has 2 hints, and take over at move 2. Press Hint in the first tab. Reload the second, and play Cut 3 and Riffle 2.
- Right answer: 3 hints, or 2 if that tab's hint is ignored. The ticket says that the count becomes the result's and the next Hint adds one. README.md says that only a move puts its tab's count in place of the saved one, and that a hint isn't a move.
- It did: "Mended in 3 moves, with 1 hint."
- It needs no takeover. Open the letter in two tabs. In one, press Hint, Reverse left 1, Hint, Undo and Hint, which saves 3. Press Hint in the other. After a reload, the first tab's finish is sent as "3 moves and 1 hint, on a first try".

### For the owner to decide

I saw each of these. README.md or its claims allow them, but they could hurt someone.

- **A first try that hasn't been sent is easily lost for sending.** Mend a letter, watch a friend's line and press Take over. The mended game goes without a question. "You" still shows the first try, but only the finish on the board can be sent, and the same moves are now a retry. Try again does the same. Should "You" be sendable?
- **Throw away gives a first try back.** Watch a result, throw the letter away and open it again: the finish is sent as a first try. So is a taken-over game's, if another tab throws the letter away meanwhile, though the ticket says that it's a retry.
- **An old tab can undo a takeover.** Play Riffle 4 in one tab. In another, take over Dee at move 2, and agree to give up your game. One move in the first tab brings that game back, and the taken-over one is gone, with no word in either tab.
- **A hint in a tab that has fallen behind is free.** It's shown but never saved, so after a reload the finish is sent with 0 hints.
- **A result that's opened while storage is full needs its link again.** The page warns, but it has already changed the address, so a reload loses the result. A first try that's finished then can come back as a retry, even once there's room. One made-up result of 149,703 moves, in a link of 200,000 characters, leaves only 3 KB of storage free.
- **Saved text that's cut short empties the mailbag and every scoreboard, with no message.** The old text is kept under another key, but the page offers no way back to it.
