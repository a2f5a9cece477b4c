# Reviews

## 2027-01-07, at 61cb6de
All of this was typed into the built program, on a terminal of 80 by 24.

### Bugs
1. **`q` and `Q` quit without a word when the file has been replaced or removed since her last change, and the chart is lost.**
   - Input: open a new chart, c.stitch, press `f`, and wait three seconds for the save. From another terminal, copy a chart of one stitch over c.stitch, as a sync tool or a restore might, or remove it. Wait three seconds, and press `q` or `Q`.
   - Right answer: the screen says that the file has changed, `q` doesn't quit, and `Q` keeps her 2,400 stitches in rescued-1.stitch. NOTES.md says "If saving fails, or something else has changed the file, the screen says so and `q` doesn't quit", and its rule 7 is "I don't lose work".
   - What it did: it gave no warning, exited with 0 and kept no copy. The chart reopens with 1 stitch, or none. It does warn if she draws something after the file has changed.
2. **Undoing a thread's removal puts a different thread in the needle.** This is minor, since the sidebar shows it and the stitches can be undone.
   - Input: in a new chart, type `a310` Enter, `a335` Enter, `1`, `-` to remove red, and `2` to choose DMC 335 Rose. Press `u`, and then Space.
   - Right answer: a rose stitch. No document gives this rule for drawing, but she chose rose, the undo was only about red, and the same undo under a floating copy does leave her rose.
   - What it did: the stitch is DMC 310 Black, which is neither the thread that she had nor the one that came back.

### For the owner to decide
Each of these was seen, and could hurt her. The first four are as README.md or NOTES.md says.
1. `p` replaces any file that has the PDF's name and isn't a chart, without asking. `--pdf notes.txt` overwrote a text file. Should it replace only a PDF?
2. If the chart can't be saved and the working folder can't take a copy, Ctrl-C loses the changes. Should it try another folder?
3. Add a thread, stitch with it, copy that stitch, undo both steps, and add the same floss again. `Y` is refused, and no redo is left that could bring the copy back. This is the open question in NOTES.md.
4. A 2-strand cross isn't called lone if a 1-strand backstitch of its color is in reach, though she has to thread a needle just for that cross. Offers do go by strands. Should the search too?
5. Some damage to a file goes unnoticed. With one bit flipped in each byte of a small chart in turn, 29 of 236 files opened with no warning, two of them at another size. Should the file have a checksum?
6. The totals on the screen cut a count of a million or more short, as in `1,998,0…`.

### Tried, with nothing else found
- 200 random sessions of 400 steps, with every tool, boxes, pieces, `Y`, threads, resizing, undo and redo. A separate model agreed with each stitch in the PDF, the counts of the key and the pages, and the count after reopening. On charts of under 600 stitches, the number of lone stitches was compared too. No real PDF viewer was at hand.
- Files: odd and long names, links, a missing folder, a file cut short at each byte, a doubled file, a PDF opened as a chart, `--pdf` aimed at the chart, and two copies of the program on one file.
- Endings: Ctrl-C, signals and a closed terminal, including signals around the save of a large chart. Each left the latest change in the file.
- Text: brackets, backslashes, Polish, Cyrillic and Chinese in the title or a thread, and a 73rd thread.
- Size: 999 by 999, with 72 threads and 991,008 lone stitches, where `l` took 3 to 12 s by the carry. With 2,996,001 stitches, `p` took 12 s and 2.2 GB.
