# Riffle the Shredded Letter

A puzzle in a web page. A friend types a note, and the page draws it on decorated paper and shreds it. You mend it without ever picking up a single strip: you can only cut the row, reverse one part, or riffle the two parts together like cards. True neighbors are taped when they meet, and from then on they fall as one card.

It's written in Stet, whose pages are experimental. It has only been tried in Chromium.

    stet run --watch    # serves it at http://127.0.0.1:8080, and needs Node 22.15 or later
    stet prove          # proves the claims
    stet test           # runs the tests, some of them in Chromium
    stet release        # writes the site to site/dist

## Playing

Slide the scissors to a gap, by dragging or with ← and →. Then choose a card, or press 1 to 4. Each card shows how the row would fall, but not what would be taped.

- **Riffle** takes a piece from the left part, then one from the right, and so on. The rest of the longer part follows. It needs two pieces on the left, or it would move nothing.
- **Cut** swaps the two parts.
- **Reverse left** and **Reverse right** spin that part around, so it ends up backward and upside down.

**Hint** shows a next move, and the result says how many you took. **Numbers** marks where each strip belongs, and also spells out the row for a screen reader. At the end, your moves are set beside the par solution, which you can watch.

**Write a letter** makes a link to send, from a note of up to 240 characters and 10 lines, four papers, and 8 to 24 strips. The letter is inside the link, after the `#`, so it isn't sent to the page's host. It's scrambled but not encrypted, so anyone who has the link can read it. The **Mailbag** has six letters to start with, and the latest 12 that you've opened from links.

## Where the brief was open

- "The right way around" means that the two edges of one cut touch. So neighbors that are both upside down are taped too, and a letter that comes together upside down counts as mended.
- Since taped strips never separate, Undo only takes back a move that taped nothing. Start over gives a fresh copy, shredded the same way.
- Par is the shorter of the solution that the shredder planted and one that a search found. It may not be the shortest there is.
- Games are saved in the browser. If two tabs play the same letter, the later move's game is the one that's kept.

## The rules it keeps

These are proved, for every row and every move, in site/src/rules.

- **Every strip appears exactly once** in a row, and there are no others.
- **Taped strips never separate,** by a move or by Undo.
- **Strips join only if they were neighbors in the original,** and lie the right way around. Taping moves no strip. The rules know a strip by its number and never see its picture, so looking alike counts for nothing.
- **Neighbors that meet the right way around are always taped.**
- **Par comes from a solution that was played through with taping in effect.** A puzzle can't exist without a chain of legal moves from its first row to the whole letter. That's checked as each puzzle is made, and it's proved that nothing gets past the check.
- A legal move is always accepted and counted once, and any other changes nothing. Which moves are legal is only tested.

These are only tested.

- That each of the four moves puts the pieces in the order described above. The tests compare them with a second, plainer version of the rules. (The riffle's order and the reversal's are proved, but not that each move uses the right one on the right part.)
- That the shredder always finds a puzzle, and that following the hints always mends the letter.
- That a link brings back the letter that was written, and that a damaged one is refused.
- That a note fits its paper, and that no strip jumps in an animation.
- All that the page shows and does: the row on the canvases, which tests read back from their pixels, the figures, the pointer, the keys, saving, and fitting a phone.

How the sounds sound isn't checked at all.

## The code

It's all in site/src.

| Folder | What it has |
|-|-|
| rules | Pieces, moves, taping, par, the shredder and the solver |
| letters | A letter, its draft, its link, and the mailbag's letters |
| art | The four papers, and setting a note in type |
| desk | Laying out, animating and painting the strips |
| play, write, shelf | The three screens |
| saving | What the browser remembers |

A link holds a seed and not a row. So a change to the shredder changes the puzzles in links that have been sent, and a test pins two of them.

The page uses Stet's look, icons, dialogs and shortcuts. It leaves out extra/undo, which restores any earlier value and so would peel off tape, and extra/gestures, which is for panning and zooming, where the scissors only need the pointer's position. The two lists of moves are read side by side, and aren't a table to sort or filter. Messages stay in a line under the board, since a toast would cover the cards and then vanish.
