# Reviews
The bugs below have been fixed, and so has the last question, about numbers. The owner settled the other questions as the program has them.

## 2027-01-07, at 61cb6de
All of this was typed into the built program, on a terminal of 80 by 24.

### Bugs
1. **`q` and `Q` quit without a word when the file has been replaced or removed since her last change, and the chart is lost.**
   - Input: open a new chart, c.stitch, press `f`, and wait three seconds for the save. From another terminal, copy a chart of one stitch over c.stitch, as a sync tool or a restore might, or remove it. Wait three seconds, and press `q` or `Q`.
   - Right answer: the screen says that the file has changed, `q` doesn't quit, and `Q` keeps her 2,400 stitches in rescued-1.stitch. NOTES.md says "If saving fails, or something else has changed the file, the screen says so and `q` doesn't quit", and its rule 7 is "I don't lose work".
   - What it did: it gave no warning, exited with 0 and kept no copy. The chart reopens with 1 stitch, or none. It does warn if she draws something after the file has changed.
2. **Undoing a thread's removal puts a different thread in the needle.** This is minor, since the sidebar shows it and the stitches can be undone.
   - Input: in a new chart, type `a310` Enter, `a335` Enter, `1`, `-` to remove red, and `2` to choose DMC 335 Rose. Press `u`, and then Space.
   - Right answer: a rose stitch. No document gives this rule for drawing, but she chose rose, the undo was only about red, and the same undo under a floating copy does leave her rose.
   - What it did: the stitch is DMC 310 Black, which is neither the thread that she had nor the one that came back.

### For the owner to decide
Each of these was seen, and could hurt her. The first four are as README.md or NOTES.md says.
1. `p` replaces any file that has the PDF's name and isn't a chart, without asking. `--pdf notes.txt` overwrote a text file. Should it replace only a PDF?
2. If the chart can't be saved and the working folder can't take a copy, Ctrl-C loses the changes. Should it try another folder?
3. Add a thread, stitch with it, copy that stitch, undo both steps, and add the same floss again. `Y` is refused, and no redo is left that could bring the copy back. This is the open question in NOTES.md.
4. A 2-strand cross isn't called lone if a 1-strand backstitch of its color is in reach, though she has to thread a needle just for that cross. Offers do go by strands. Should the search too?
5. Some damage to a file goes unnoticed. With one bit flipped in each byte of a small chart in turn, 29 of 236 files opened with no warning, two of them at another size. Should the file have a checksum?
6. The totals on the screen cut a count of a million or more short, as in `1,998,0…`.

### Tried, with nothing else found
- 200 random sessions of 400 steps, with every tool, boxes, pieces, `Y`, threads, resizing, undo and redo. A separate model agreed with each stitch in the PDF, the counts of the key and the pages, and the count after reopening. On charts of under 600 stitches, the number of lone stitches was compared too. No real PDF viewer was at hand.
- Files: odd and long names, links, a missing folder, a file cut short at each byte, a doubled file, a PDF opened as a chart, `--pdf` aimed at the chart, and two copies of the program on one file.
- Endings: Ctrl-C, signals and a closed terminal, including signals around the save of a large chart. Each left the latest change in the file.
- Text: brackets, backslashes, Polish, Cyrillic and Chinese in the title or a thread, and a 73rd thread.
- Size: 999 by 999, with 72 threads and 991,008 lone stitches, where `l` took 3 to 12 s by the carry. With 2,996,001 stitches, `p` took 12 s and 2.2 GB.

## 2027-01-07, at 7ecb9ab
This looked where the review above didn't, again in the built program. The code hasn't changed since then, so that review's bugs and questions stand.

### Bugs
Both need a very large chart. They lose the last two seconds of work, or, if the screen says "Not saved", all of it since the last save that succeeded. NOTES.md says that the chart is saved "at the end", that after a failed save "Ctrl-C or a signal then puts the chart in a new file, rescued-N.stitch", and in rule 7 "I don't lose work".

1. **Pressing Ctrl-C twice quickly loses her unsaved changes, without a word.**
   - Input: in a new chart, c.stitch, set the size to 999 by 999 with `s`, and let that be saved. Press `f`, and as soon as the stitches show, press Ctrl-C twice, 0.1 s apart.
   - Right answer: the chart reopens with 998,001 stitches, as it does after one Ctrl-C.
   - What it did: it died of SIGINT with no message, and the chart reopened with 0 stitches. Sometimes it left a hidden `.c.stitch.….saving~` too.
   - The rescued copy is lost in the same way. Empty c.stitch from another terminal before `f`, and wait for "Not saved". One Ctrl-C writes rescued-1.stitch, and two write nothing.
   - Gaps of 0.05 to 0.15 s lost the changes every time, and so did 0.2 s with "Not saved". Closing the terminal 0.1 s after one Ctrl-C lost them too. At 300 by 400 the gap has to be under 0.04 s, and at 40 by 60 under 0.005 s.
2. **Closing the terminal, or SIGTERM, during a slow `l` or `p` loses her unsaved changes.**
   - Input: make a 999 by 999 chart by copying a block of 9 by 8 crosses, each in its own thread, across and down (991,008 stitches). Set the carry to 6, so that `l` takes 11 s, and let that be saved. Press Delete on a stitch and then `l`. Half a second later, while the screen is frozen, close the terminal or send SIGTERM.
   - Right answer: the chart reopens with 991,007 stitches, as it does after Ctrl-C at that moment, or after the same signal at a carry of 3.
   - What it did: it died five seconds later, and the chart reopened with 991,008. After SIGTERM it printed "stopped: the grace period after a signal ran out", and nothing about her chart.
   - With the file removed and "Not saved" on the screen, it wrote no rescued copy, so nothing of the chart was left. The same happened during `p`, on a full chart with backstitch around every square.

### For the owner to decide
1. Ctrl-Z, which she may well press for undo, suspends the program without saving. Seven seconds after `f` and Ctrl-Z, a new chart still had no file. It was saved after `fg`, `kill` or closing the terminal. Should Ctrl-Z save first, or undo?
2. A DMC number that the catalog lacks can match part of another. `a799` Enter adds DMC 3799 Very Dark Pewter Gray, and `a334` Enter adds DMC 3346 Hunter Green. The list shows that before Enter, but if she misses it, the wrong floss is on her shopping list. Should Enter take only a whole number?

### Tried, with nothing else found
- 60 random charts, with random sizes, fabrics, strands, carries, papers, print sizes and overlaps, and stitches around the pages' seams. A separate model agreed with 244 screens of lone stitches and the colors that they offered, between which offers were taken and stitches erased. It also agreed with each length, skein count and fabric size, and on 195 pages with the headings, rulers, counts, number of symbols and "Continues" lines. The PDFs' indexes are right, but there was still no real viewer.
- Screens: each one in terminals from 1 by 1 to 400 by 100, saving while each dialog is open, keys typed ahead of `p`, `q` and `Q`, and scrolling the totals of 72 threads. Esc and `[` that arrive together are read as the start of an escape code, and do nothing.
- Text: pastes while drawing and in the title, with control characters and combining accents, and odd numbers and colors in the setup.
- Files: names that aren't UTF-8 or have control characters, a private file, a hard link, the chart's folder renamed and put back, and the chart replaced by a folder. `--pdf` was aimed at a folder, a pipe, a full device and links to the chart. Replacing the open chart with a named pipe makes `Q` hang, but no user would do that.
- Size: 2,996,001 stitches (160 MB) reopen in 1 s. With the pen down, an arrow takes 0.08 s on a full 999 by 999 chart, and 0.012 s on one of 200 by 200 with over 30,000 steps to undo. Each Enter among the lone stitches takes as long as `l`: 0.5 s at 300 by 400 and 5 s at 999 by 999, with nearly every stitch lone.
