# Reviews

## 2027-01-09, of 97c1299

One bug was found, in the editor. None was found in the music, the ending or the links.

### Bugs

1. **A double click on a line's Remove button also deletes the next line, for good.**
   - Input: in a window of 1920 by 1080, open "Write a carol". Add line 3, with the tune `C4:8` and the words "three", and line 4, with `D4:8` and "four". Double-click line 3's Remove button. It's the same at 1280 by 800, if the editor is opened afresh on that draft. It didn't happen where the first click scrolled the page.
   - Right answer: line 4 is still in the draft. The player pointed only at line 3, and the browser keeps just this one copy of what was typed.
   - What happened: lines 3 and 4 both went, with no question or notice. Ctrl+Z brought neither back, and the stored draft had two lines after a reload. A double click on line 1's button likewise deletes lines 1 and 2.

### For the owner to decide

1. **Should a removed line be recoverable?** Even a single click on Remove deletes a line's tune and words with no question and no undo, though Edit asks before it replaces a draft.
2. **Should a written carol's earlier link still open if its ending was bent?** README.md decides that it doesn't. Such a link to Wenceslas shows "That link is damaged", though it's whole, and its title, tune and words can't be reached. For a player who has since changed the draft, that link was the only copy. An earlier link to one of the three carols does open, as `?walk=silent_night-7b3884-end` does, and doesn't say that its ending has changed.
3. **Is it all right that the advice can fail with speakers over 250 ms late?** The picture waits for up to 500 ms. At 500, a player who follows the advice every 350 ms lit 9 of 10 lanterns in In the Bleak Midwinter, and missed some in 3 of 200 written carols. At 300 ms none were missed.
4. **Should a ribbon be able to cover the "last note" label?** At 667 by 375, with the lines `C5:4 E5:4` and `D5:2 E5:6`, the soprano's ribbon runs through the lowered label. At 320 by 256, with `G4 G4:7` as the last line, it can't be read. The dotted mark is still drawn.

### What was tried

- **The rules, in the built page in Chromium.** 104 random written carols were checked by a separate script for the tune, the singers' order, major or minor chords, parallels and the last chord. Each was walked with random moves, uneven frames and fixed or changing delays. Every oscillator had the pitch, start and length of its note on the last screen, every ending was as written, and every link gave the same notes in a fresh browser.
- **Winning.** 2,000 written carols, many with the shortest lines, the quickest beat or the ends of the range, were all arranged, and the advice lit every lantern in four walks of each, with delays of 0 to 250 ms. So it did in the three carols, at every 10 ms of delay and 14 starting times.
- **Odd text.** Other kinds of space, line breaks, a byte order mark, NUL, emoji, Hebrew, markup and slashes, in the editor, a link or the saved file's name. Also typing in mid-text, an input method, undo, 3,000 faulty notes, and links of 5,700 and 7,100 characters. No real host's limit on a link was tried.
- **Saved work.** Two tabs on one draft, a stored draft that's cut short or has 0 or 9 lines, Edit on a page that Back restored after the draft had changed, and a double click on Edit. Also Back and Forward among walks, last screens and the editor.
- **The saved sound** of the three carols and Wenceslas has the right length and doesn't clip. Nobody listened to it.

## 2027-01-09, of cf3cd60

This second review looked where the first didn't: real touches, keys and a real-time audio clock, in the built page in Chromium. Four bugs were found, all in the editor or the controls. None was found in the music. The code is as the first review saw it, so its bug and its questions still stand.

### Bugs

1. **After a line is removed, Undo and Redo write its text into another line.**
   - Input: open "Write a carol". Add line 3, typing `C4:8` and "three", and line 4, typing `D4:8` and "four". Backspace over "three". Click line 3's Remove button once, and press Ctrl+Z.
   - Right answer: the line with `D4:8` still has the words "four", whether or not the removed line comes back. Nobody typed "three" in it.
   - What happened: its words became "fourthree". That's still one syllable, so it isn't a mistake that the editor would show. A second Ctrl+Z takes it out again.
   - Without the backspacing, Ctrl+Z changes nothing, and Ctrl+Y then makes "fourthreethree", which is in the stored draft after a reload. The same happens if line 1 is the one removed. More presses spoil the tunes too, as in `F4:8E4:8E4:8`. With no line removed, both keys work.
2. **On a touch screen, a tap on Spring or Drop is lost if it overlaps the next tap.**
   - Input: at 390 by 800 with touch, start Silent Night. Put one thumb on Spring. About 70 ms later put the other on Hop, and then lift the first and the second. They overlap for about 20 ms, as they can in quick play with two thumbs.
   - Right answer: the tenor is flicked up and the wren lands on the alto, as "How to play" says, and as happens if Hop is touched first.
   - What happened: nothing was bent, and the wren stayed on the tenor. Drop and then Hop loses the drop. Spring and then Drop loses both. Spring also does nothing while a thumb rests on the scenery, and nor do Pause and Mute while Hop is held.
3. **A notice from an earlier screen covers a walk's buttons, and takes their clicks.**
   - Input: at 1280 by 800, open `?walk=silent_night-0420a5-end`. Click Copy link, a second later Next carol, and then where Spring is.
   - Right answer: the wren springs. README.md says that a walk's buttons are wholly in view, and the carol has already begun.
   - What happened: "Copied. Whoever opens the link…" hid Hop and Spring, and the wren didn't spring. The notice goes about 4 seconds into the walk if it's left alone, at 1920 by 1080 too. With the mouse resting on it, it was still there after 10.
   - At 390 by 800 with touch, open `?walk=silent_night-04` and tap Silent Night two seconds later. The warning hid all three buttons for over 6 seconds, which is past the first lantern. With storage blocked, "Your changes couldn't be saved" followed from the editor, and still hid all three after 13. Each notice can be closed, but the walk goes on meanwhile.
4. **M doesn't mute while a walk is paused.**
   - Input: start Silent Night, pause with P, Escape or the button, press M, and click Walk on.
   - Right answer: the walk goes on in silence. README.md says that M mutes, and excepts only the editor. The dialog has no mute button, so this is the only way to mute before going on.
   - What happened: the button behind the dialog still said Mute, and the choir came back at full volume. M worked again once the dialog had closed.

### For the owner to decide

1. **Should the ribbons be readable in a light high-contrast theme?** With forced colors and a light scheme, the sky turns white and the ribbons stay pale. The bright edge of the note that's sounding is white on white.
2. **Should Save sound be allowed to disturb the singing back?** README.md allows for stalls, but here the page makes its own. With the processor slowed four times and 256 notes at 250 ms, saving stalled frames for up to 370 ms, and notes were up to 260 ms too long or short. At full speed the worst was 70 ms.
3. **Should an altered link to one of the three carols open?** `?walk=silent_night-0420a5-end` with its 5 changed to 3 opens as another carol, with no warning, and so does the cut `?carol=silent_night&bends=042`. A whole link with a sentence's full stop after it is called damaged.

### What was tried

- **Sound in real time,** measured at the output of a running audio context, with no sound card. An untouched Silent Night, a busy walk of 256 notes and the start of their singing back kept time to about 20 ms, and never passed 0.6 of full scale. Their saved sounds have the right length and don't clip. Muting before the first sound or between songs works, and a hidden tab falls silent. Nobody listened.
- **Leaving and coming back.** Going to another page in mid-walk and returning, Back to a damaged link in mid-walk, and Forward while Edit's question is open. No walk or draft was lost.
- **Double clicks that change the screen,** where the second lands on a line's Remove button or a move. They did no harm. Long presses on Spring work.
- **Links** with a tracking parameter and a fragment, under a subfolder and `index.html`, and with eight lines of Chinese or emoji words, which took up to 7,000 characters.
- **The last screen** of an eight-line carol at four sizes, and the editor with storage blocked, which warns and goes on working.
