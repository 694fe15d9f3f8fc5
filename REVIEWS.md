# Reviews

## 2027-01-09, of 97c1299

One bug was found, in the editor. None was found in the music, the ending or the links.

### Bugs

1. **A double click on a line's Remove button also deletes the next line, for good.**
   - Input: in a window of 1920 by 1080, open "Write a carol". Add line 3, with the tune `C4:8` and the words "three", and line 4, with `D4:8` and "four". Double-click line 3's Remove button. It's the same at 1280 by 800, if the editor is opened afresh on that draft. It didn't happen where the first click scrolled the page.
   - Right answer: line 4 is still in the draft. The player pointed only at line 3, and the browser keeps just this one copy of what was typed.
   - What happened: lines 3 and 4 both went, with no question or notice. Ctrl+Z brought neither back, and the stored draft had two lines after a reload. A double click on line 1's button likewise deletes lines 1 and 2.

### For the owner to decide

1. **Should a removed line be recoverable?** Even a single click on Remove deletes a line's tune and words with no question and no undo, though Edit asks before it replaces a draft.
2. **Should a written carol's earlier link still open if its ending was bent?** README.md decides that it doesn't. Such a link to Wenceslas shows "That link is damaged", though it's whole, and its title, tune and words can't be reached. For a player who has since changed the draft, that link was the only copy. An earlier link to one of the three carols does open, as `?walk=silent_night-7b3884-end` does, and doesn't say that its ending has changed.
3. **Is it all right that the advice can fail with speakers over 250 ms late?** The picture waits for up to 500 ms. At 500, a player who follows the advice every 350 ms lit 9 of 10 lanterns in In the Bleak Midwinter, and missed some in 3 of 200 written carols. At 300 ms none were missed.
4. **Should a ribbon be able to cover the "last note" label?** At 667 by 375, with the lines `C5:4 E5:4` and `D5:2 E5:6`, the soprano's ribbon runs through the lowered label. At 320 by 256, with `G4 G4:7` as the last line, it can't be read. The dotted mark is still drawn.

### What was tried

- **The rules, in the built page in Chromium.** 104 random written carols were checked by a separate script for the tune, the singers' order, major or minor chords, parallels and the last chord. Each was walked with random moves, uneven frames and fixed or changing delays. Every oscillator had the pitch, start and length of its note on the last screen, every ending was as written, and every link gave the same notes in a fresh browser.
- **Winning.** 2,000 written carols, many with the shortest lines, the quickest beat or the ends of the range, were all arranged, and the advice lit every lantern in four walks of each, with delays of 0 to 250 ms. So it did in the three carols, at every 10 ms of delay and 14 starting times.
- **Odd text.** Other kinds of space, line breaks, a byte order mark, NUL, emoji, Hebrew, markup and slashes, in the editor, a link or the saved file's name. Also typing in mid-text, an input method, undo, 3,000 faulty notes, and links of 5,700 and 7,100 characters. No real host's limit on a link was tried.
- **Saved work.** Two tabs on one draft, a stored draft that's cut short or has 0 or 9 lines, Edit on a page that Back restored after the draft had changed, and a double click on Edit. Also Back and Forward among walks, last screens and the editor.
- **The saved sound** of the three carols and Wenceslas has the right length and doesn't clip. Nobody listened to it.
