# Notes

## Rules that must always hold
1. No two of my threads share a symbol.
2. Each of my stitches is counted exactly once, in the key and across the pages, even where pages overlap.
3. A stitch is called lone only when no other stitch of its color is within the distance that I'll carry thread, and no such stitch is missed.
4. A color that I'm offered for a lone stitch really saves the thread start: it has a stitch in reach that's worked in as many strands. No such color is left out.
5. The paper shows my whole chart: every square on some page, and each stitch in its place, with its slant and the symbol that the key gives its thread.
6. The shopping list never has less thread than the estimate calls for.
7. I don't lose work. Any change can be undone, and saving never overwrites a file that isn't the chart I opened. When I quit, press Ctrl-C, close the terminal or send SIGTERM, a chart that I've changed is in its file or in a rescued copy, unless neither can be written.
8. A chart that I open later has the symbols of the pages that I've already printed.
9. Enter never changes my chart while I'm drawing.
10. A print warns me exactly when it has put ? in place of a character of mine.
11. A piece lands whole or not at all: each stitch once, in its own thread, where I saw it. Nothing else changes but what it replaces, and a move's originals.
12. The same mirror twice, or four turns, gives back the same piece.
13. A box, a piece or `Y` changes nothing in my chart, its file or its undo history until I press Space or Delete, or undo or redo under a copy. That holds even if the program ends meanwhile.
14. What `Y` brings back has the shape that I left it in, and not whatever now lies where I boxed it.
15. Typing a floss's number alone never gives me a floss with another number, unless I pick it from the list.
16. Undo and redo never swap the thread in my needle while it's still in the chart.

## Other rules
These are the rules that neither SPEC.md nor README.md gives.

### Drawing and threads
- A square holds one full or half stitch, and a new one replaces it. Backstitch lies on top.
- A line of backstitch is one stitch from each grid corner that it passes through to the next. Drawing over one replaces it.
- A chart grows and shrinks at its right and bottom edges, and can't shrink past a stitch.
- A chart has at most 72 threads, since that's how many symbols there are. A thread can be removed only when it has no stitches.
- A thread whose color changes, by `c`, undo or redo, is the same thread. It keeps its symbol, and a floating copy changes color with it. One that's added with `a` is another thread, even if it has the symbol or the floss of one that was removed.
- A number alone is just digits, with or without "DMC" as a word before or after them. With other words, as in `799 gray`, it's a search by name, and Enter takes the floss that's highlighted. Up, Down, Page Up or Page Down picks that floss, even if the highlight can't move, and changing the text takes that back.
- Undo goes back to when the file was opened. If undo or redo takes away the thread in her needle, she gets the one that's now at its place in the list, or else the last.
- The whole help can be read at 80 by 24.

### Boxes and pieces
- For a corner, or a design that's one line along the grid, a box takes the squares below or to the right, where they exist. `Y` takes the same square from a corner.
- `v`, `V` and `Y` lift the pen and end a begun line. `V` does so even if it finds no stitches, but a `Y` that's refused only says why. It's refused if nothing has been copied since the chart was opened.
- If a box holds nothing, `y` and `m` say so and it stays, but Delete ends it. Backspace erases a box, as Delete does.
- A piece is as large as its box. The cursor is its top left square, which stays on the chart, and stays put in a turn. Centering leaves any odd square of margin to the right or below, and starts a piece that's too large at the first column or row.
- A piece's stitches replace what's in their places, and its bare squares leave what's under them. Bare squares may hang over the chart's edge. If a stitch does, the screen shows the part that's on the chart. The count of stitches is the chart's own, without the piece.
- Each Space or Delete with a piece or a box is one step of undo, or none if it changes nothing. If `u` or `r` takes away one of a floating copy's threads, the copy is dropped and the screen says why.
- A copy stays the last copy whether she puts it down, drops it or has it dropped by `u` or `r`. A move doesn't replace it, and nor does `y` on a box that holds nothing.
- After a box or a piece, the cursor stays where it is, and she has the tool and the thread that she had before, unless `u` or `r` has taken that thread away. If they have brought it back again, she gets it at Esc.
- The screen scrolls to show all of a box or a piece if that fits, and otherwise follows the cursor.
- With all of a full 999 by 999 chart floating, an arrow takes under a quarter of a second, and any other key under five seconds. With all of it copied, `Y` takes under five seconds too, and keeping that copy doesn't slow her drawing.

### Lone stitches
- The carry is measured from hole to hole: the straight line, in squares, between the nearest holes of two stitches. Stitches that touch, even at a corner, are 0 apart, and a carry of 3 crosses three bare squares. A half stitch is measured from any corner of its square, and a backstitch from its two ends. So a cross can be lone though a long backstitch of its color passes over it.
- Any stitch of its color in reach, of any kind and in any strands, keeps a stitch from being lone. A backstitch can be lone too. The carry is 3 squares until she sets it, and at most 20.
- The colors offered for a lone stitch come with the most similar first. Full and half stitches go by Strands, and backstitch by Back strands, as they're set now. If there's no color to offer, the screen says so, and she can erase the stitch or keep it.

### Saving and ending
- The chart is saved every two seconds while it has changes, at once while a piece floats, and as the program ends. A new chart gets its file when it's first changed or printed. If a save fails, the screen says so until one succeeds, and `q` doesn't quit, even for an untouched chart that she has printed.

  Once she has changed the chart, even if she has undone that since, a file that no longer holds it is a failed save too. That's checked at each save, at each print and at the end. A removed file isn't made again, but saving carries on if the file is put back as it was.

  After a rescued copy, the program fails with a message that names it. If no copy can be written, `Q` says so and doesn't quit. Once the program is ending, only a forced kill stops the save, the copy or the message. Ending has no time limit, and even waits for a terminal that has stalled and isn't closed.

### Printing
- The thread estimate is the length of each stitch on the front and the back, times its strands, plus 50% for starts, ends and carries. A skein is 8 m of six strands. Fabric has a margin of 3 inches on each side. A thread with no stitches isn't in the key or the shopping list.
- The PDF never takes the open chart's name, even if that chart has no file.
- A page has 50 by 60 squares of its own, or 30 by 40 in large print. It repeats the overlap from the pages to its left and above. A backstitch is counted on the page that has its middle.
- On paper, each line of backstitch that's connected on that page has a tag with its symbol. The tag goes where the line's first stitch has the most room from other tags and half stitches' symbols, but it can cover one where several outlines crowd a square.
- A page is followed by a copy with no backstitch if a full or half stitch on it touches the box around a backstitch. That copy counts no stitches.
- The warning about letters that print as ? counts a thread once, for its code or its name or both. A thread with no stitches doesn't count, and nor does a ? that she typed. The warning shows together with "Printed" and any "Not saved", and goes when "Printed" goes.
