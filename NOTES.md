# Notes

## Open questions
1. Should a number that's typed with other words have to match exactly too? The ticket's rule is for a number alone, and names work as before, so `799 gray` and Enter still takes what's highlighted, DMC 3799 Very Dark Pewter Gray.

## Rules that must always hold
1. No two of my threads share a symbol.
2. Each of my stitches is counted exactly once, in the key and across the pages, even where pages overlap.
3. A stitch is called lone only when no other stitch of its color is within the distance that I'll carry thread, and no such stitch is missed.
4. A color that I'm offered for a lone stitch really saves the thread start: it has a stitch in reach that's worked in as many strands. No such color is left out.
5. Every square of my chart is printed on some page.
6. The shopping list never has less thread than the estimate calls for.
7. I don't lose work: any change can be undone, and saving never overwrites a file that isn't the chart I opened.
8. The paper shows my chart: each stitch in its place, with its slant and the symbol that the key gives its thread.
9. A chart that I open later has the symbols of the pages that I've already printed.
10. Enter never changes my chart while I'm drawing.
11. A print warns me exactly when it has put ? in place of a character of mine.
12. A piece lands whole or not at all: each stitch once, in its own thread, where I saw it. Nothing else changes but what it replaces, and a move's originals.
13. The same mirror twice, or four turns, gives back the same piece.
14. A box or a piece changes nothing in my chart or its file until I press Space or Delete, even if the program ends meanwhile.
15. `Y` itself never changes my chart, its file or its undo history.
16. What `Y` brings back has the shape that I left it in, and not whatever now lies where I boxed it.
17. When I quit, press Ctrl-C, close the terminal or send SIGTERM, a chart that I've changed is in its file or in a rescued copy, unless neither can be written.
18. Typing a floss's number never gives me a floss with another number, unless I pick it from the list.
19. Undo and redo never swap the thread in my needle while it's still in the chart.

## Other rules
- A side of a chart has at most 999 squares, and a chart at most 72 threads, since that's how many symbols there are.
- A square holds one full or half stitch, and a new one replaces it. Backstitch lies on top.
- A line of backstitch is one stitch from each grid corner that it passes through to the next. Drawing over one replaces it.
- A thread keeps its symbol for as long as it's in the chart, even if its color is changed. It can be removed only when it has no stitches.
- A number is digits alone, with or without "DMC" as a word before or after it. Up, Down, Page Up or Page Down picks the floss that's then highlighted, even if the highlight can't move, and changing the text takes that back.
- A chart grows and shrinks at its right and bottom edges, and can't shrink past a stitch.
- A box holds its squares' stitches, and each backstitch with both ends inside it or on its edge. For a corner, or a design that's one line along the grid, it takes the squares below or to the right, where they exist. `v` and `V` lift the pen and end a begun line, even if `V` finds no stitches. If a box holds nothing, `y` and `m` say so and it stays, but Delete ends it. Backspace erases a box, as Delete does.
- A piece is as large as its box. The cursor is its top left square, which stays on the chart, and stays put in a turn. Centering leaves any odd square of margin to the right or below, and starts a piece that's too large at the first column or row.
- A piece's stitches replace what's in their places, and its bare squares leave what's under them. Bare squares may hang over the chart's edge. If a stitch would, Space is refused, and the screen goes on showing the part that's on the chart. The count of stitches is the chart's own, without the piece.
- Each Space or Delete with a piece or a box is one step of undo, or none if it changes nothing. `u` and `r` do nothing with a box or a move. If they take away one of a copy's threads, it's dropped and the screen says why.
- A thread whose color changes, by `c`, undo or redo, is the same thread, so a copy changes color with the chart, whether it's floating or `Y` brings it back later.
- The last copy is the piece that she last picked up with `y`, mirrored and turned as she left it, whether she put it down, dropped it or had it dropped by `u` or `r`. A move doesn't replace it, and nor does `y` on a box that holds nothing. It isn't saved with the chart.
- `Y` floats the last copy with its top left at the cursor's square, or from a corner at the square that `v` would take. It lifts the pen and ends a begun line. If nothing has been copied since the chart was opened, it says so and does nothing else. With a box or a piece, it does nothing.
- Once one of the last copy's threads has been removed, `Y` says why and does nothing else, until undo or redo brings back that very thread. One that's added with `a` is another thread, even if it has the same symbol or the same floss.
- After a box or a piece, the cursor stays where it is, and she has the tool and the thread that she had before, unless `u` or `r` has taken that thread away. If they have brought it back again, she gets it at Esc, since they never swap the thread in her needle themselves.
- The screen scrolls to show all of a box or a piece if that fits, and otherwise follows the cursor.
- With all of a full 999 by 999 chart floating, an arrow takes under a quarter of a second, and any other key under five seconds. With all of it copied, `Y` takes under five seconds too, and keeping that copy doesn't slow her drawing. The whole help can be read at 80 by 24.
- The carry is measured from hole to hole: the straight line, in squares, between the nearest holes of two stitches. Stitches that touch, even at a corner, are 0 apart, and a carry of 3 crosses three bare squares. A half stitch is measured from any corner of its square, and a backstitch from its two ends. So a cross can be lone though a long backstitch of its color passes over it.
- Any stitch of its color in reach, of any kind and in any strands, keeps a stitch from being lone. A backstitch can be lone too. The carry is 3 squares until she sets it, and at most 20.
- The colors offered for a lone stitch come with the most similar first. Full and half stitches go by Strands, and backstitch by Back strands, as they're set now.
- A lone stitch gets no offer if nothing is in reach, or nothing in as many strands. The screen says so, and she can erase the stitch or keep it.
- The thread estimate is the length of each stitch on the front and the back, times its strands, plus 50% for starts, ends and carries. A skein is 8 m of six strands. Fabric has a margin of 3 inches on each side. A thread with no stitches isn't in the key or the shopping list.
- The chart is saved every two seconds while it has changes, and at the end. While a piece floats, changes are saved at once, so that no arrow waits for a save. If saving fails, or something else has changed the file, the screen says so and `q` doesn't quit. `Q`, Ctrl-C or a signal then puts the chart in a new file, rescued-N.stitch in the working folder, and the program fails with a message. If that can't be written either, `Q` says so and doesn't quit, but Ctrl-C or a signal loses the changes.
- Once the program is ending, no further Ctrl-C, signal or closed terminal stops the save, the rescued copy or the message that names it. Only a forced kill does. Ending has no time limit: a search or a print that has begun is finished first, and so is what's being drawn, if the terminal has stalled and isn't closed.
- Once she has changed the chart, even if she has undone that since, a file that no longer holds it is a failed save. The file is looked at when she prints and as the program ends, as well as at each save. It's left alone, and isn't made again if it has been removed. Saving carries on if it's put back as it was.
- Printing replaces the file that has the PDF's name, unless that's a chart or has the open chart's name. A new chart gets its file when it's first changed or printed, and if that fails it's a failed save, even with nothing changed.
- Undo goes back to when the file was opened. If undo or redo takes away the thread in her needle, she gets the one that's now at its place in the list, or else the last.
- The totals on the screen may cut a count of a million or more short.
- A page has 50 by 60 squares of its own, or 30 by 40 in large print. It repeats the overlap from the pages to its left and above. A backstitch is counted on the page that has its middle.
- On paper, each line of backstitch that's connected on that page has a tag with its symbol. The tag goes where the line's first stitch has the most room from other tags and half stitches' symbols, but it can cover one where several outlines crowd a square. Backstitch needn't always be readable without color, and gets no more sheets.
- A line or a tag can hide the symbol under it. So where a full or half stitch touches the box around a backstitch, that page is followed by a copy with no backstitch, which counts no stitches.
- The PDF needs no alphabets but those in README.md. The warning about others counts a thread once, for its code or its name or both. A thread with no stitches doesn't count, and nor does a ? that she typed. The warning shows together with "Printed" and any "Not saved", and goes when "Printed" goes.
