# Reviews

## 2027-01-08, at 7c0d268

The planning held up. The bugs are in the pointer, which can paint ties that nobody meant to paint.

### What was tried

The built page, in headless Chromium. Touch was emulated, and no real tablet was tried.

- 400 drawn surveys, opened as files, against a model written for this review: the breaches, what
  can't be met, the fewest bundles, the least carrying, and no drop at a locked tie. On the 200
  smallest, every other list was tried too. All agreed, as did the ticket's cases 2 and 6.
- Saving and opening, the same file twice, odd names and numbers, Undo of a replaced survey, two
  tabs, a killed browser, a saved survey cut short, and printing in dark mode.
- 10,000 ties, with limits and bundles at their extremes. A key took about a quarter of a second at
  worst. On 36 long, bad tracks, lifting the search's limit on its work saved no worn tie.

### Bugs, worst first

In 1 to 4, the survey is changed and saved, and no message says that a tie was painted. Undo takes it
back, if she notices before she leaves the page. The brush is Failed, as it is when the page opens.

1. **On a slow touch screen, a flick to scroll paints rows of ties.**
   - Input: the sample, at 820×1180 with touch, and the CPU slowed four times
     (`Emulation.setCPUThrottlingRate`). Put a finger down at (400, 950), wait 30 ms, move it straight
     up by 50 pixels seven times, 12 ms apart, and lift it. Send each `Input.dispatchTouchEvent`
     without waiting for the one before, as a real finger wouldn't wait.
   - Right: the track scrolls and nothing is painted, as the test "a finger that scrolls paints
     nothing" has it.
   - Seen: it scrolls, and also paints ties 100–220 failed, which changes 95 of them. They're out of
     sight by then. The list goes from 175 ties to 226, and the bundles from 13 to 17. That was so in
     10 tries of 10, and in none of 10 at full speed.

2. **Touching the track to stop it scrolling paints a tie.**
   - Input: a new survey of 3,250 ties, at 820×1180 with touch, at full speed. Flick the track up,
     and 200 ms later, while it's still gliding, touch it at (400, 700) and let go.
   - Right: it only stops. She didn't pick the tie that was passing, and the browser itself sends no
     click for that touch.
   - Seen, in every try: a tie is painted failed, such as 580. That also enters ties 1–580, so the
     notice no longer names them.

3. **A double click on a link or a dialog's button paints the tie that appears under it.**
   - Input: the sample, at 1280×900. Open **Breaches**, and double-click "Ties 121–124".
   - Right: the track is shown at tie 121, and the survey is unchanged. She only asked to look.
   - Seen: tie 155 goes from worn to failed, and the breaches from 52 to 53. The links in **Marking
     list** and **Bundles** do the same. With the Sound brush, it turned a failed tie sound.
   - So do **Start**, **Cancel**, **Replace it** and the help's **Close**. Double-click **Start** in
     **New survey**, and it begins with tie 144 failed and ties 1–144 entered, where README.md says
     that a new survey has none entered.

4. **A click straight after typing a number of ties can paint the wrong tie.**
   - Input: 300 sound ties, all entered, at 1280×900. Type 400 in **Number of ties**, and don't press
     Enter. Click tie 120, 10 or 15 pixels above its middle.
   - Right: tie 120 is failed, since that's the one she pressed on.
   - Seen: the track moves down, tie 70 is failed, and 120 stays sound. It goes the other way too: with
     300 of 400 entered, type 300 and click 18 pixels below the middle of tie 120, and 170 is failed.

5. **After tabbing to a message, a click on one field types in another.**
   - Input: the sample. Type 3000 in **Number of ties**, Tab, 20, Tab. The focus is now on the message
     "Took 250 ties off the end". Click **Ties in a bundle**, select all, type 25, and press Enter.
   - Right: a bundle has 25 ties, and the spacing is 20.
   - Seen: the click puts the focus back in **Tie spacing**, which becomes 25. A bundle still has 16.

6. **A finger can't scroll through After the work.**
   - Input: the sample, with touch. Tap **After the work**, and drag the track up slowly.
   - Right: it scrolls, and still shows the track after the work, since nothing was painted.
   - Seen: it switches to **As found**. The cursor also moves to the tie where the finger landed.

### For the owner to decide

Each was tried, with the starting limits. README.md names all but the last two.

- **Added ties have no joints.** Start 48 ties with a joint every 24 from tie 12, and raise the number
  to 96. Fail ties 59–61, where the next joint would be, and enter the rest. The page says "the list
  clears every limit", and never says that the joints stop at tie 36.
- **One click on the last tie enters the whole track,** and an unwalked survey is then called clear.
  Bugs 1 to 3 make stray painting likelier than README.md suggests.
- **A worn tie ends a row.** `FFFwFFFwFFF` in sound track is no breach, with nine of eleven failed.
- **The tie under a joint may stay failed,** and on straight track so may one of its neighbors.
- **Lost work.** Shorten a survey and reload, and the ties are gone. If the saved survey can't be read,
  the warning goes at the first edit, and the page has no way to get that survey back.
- **A limit that's typed but not entered isn't printed.** The browser's own Print uses the old one,
  while the field shows the new.
- **A track shorter than a stretch needs as many sound ties as a whole one.** Ten ties, all sound,
  get "Can't be met". README.md says only that such a track is checked whole.
- **A reload puts the cursor back on tie 1,** and not where entering stopped. Type FFFFSW, reload, and
  go on with SSSS without looking up: the four failed ties are now sound.

## 2027-01-08, a second review, at e8d380d

The code is the same as above, so those bugs stand. This review looked elsewhere, and found four more.
None is in the planning.

### What was tried

The built page, in headless Chromium, at 1280×900 unless a case says otherwise. Touch and high
contrast were emulated.

- 300 drawn surveys with pins, with spares off and on, against a model written from README.md: what
  can't be met, the extras, and each mark and its feet on the printout and in the spreadsheet. On the
  150 smallest, no other list was shorter or took out more failed ties. All agreed.
- Printing to PDF, with bundles of 200 and with 10,000 marks. Searching, sorting and paging the lists.
- Numbers such as `3,250`, `2,5` and `19 1/2`, mistakes in **New survey**, and ten odd or damaged
  files. Each was read rightly or refused.
- Storage that's full, blocked or cleared, Back after another tab's edit, and a reload straight after
  typing. Pinching, turning the screen, short windows, and keys while a dialog is open.
- A whole mile typed in, 3,000 random clicks, drags and keys with no panic, and 10,000 ties that are
  all pinned or all joints. A key took 0.6 seconds at worst.

### Bugs, worst first

1. **Ctrl+Z after shortening the track puts the number back, but not the ties.**
   - Input: the sample. Type 325 in **Number of ties**, and press Enter. The page says "Took 2,925
     ties off the end. You can undo that." Press Ctrl+Z, and then click **Breaches**.
   - Right: the survey is back, with 52 breaches and 175 ties to replace. The message offers Undo, and
     the help gives Ctrl+Z as its key.
   - Seen: the field reads 3250 again, but the track still has 325 ties, however often she presses
     Ctrl+Z. The click then adds 2,925 blank ties, and that's saved: 7 breaches, and 31 to replace.
     Their conditions, curves, joints and locks are gone. The notice does say that they aren't entered.
   - It now takes two more Undos, and the first cuts the track to 325 again. After a reload, nothing
     brings the ties back.

2. **A click straight after a number that's refused paints the next tie.**
   - Input: 300 sound ties, all entered, with scroll bars that take up room. Type 19.125 in **Tie
     spacing**, or 300 in **Ties in a bundle**, and don't press Enter. Click the middle of tie 145.
   - Right: the number is refused, and tie 145 is failed.
   - Seen: the refusal appears, the window gains a scroll bar, and tie 146 is failed. 145 stays sound.
     It was off by one at each tie tried from 131 to 149. Unlike bug 4 above, the survey's length and
     its notice don't change.
   - While the refusal shows, the sample also prints with a blank third page.

3. **A click on a button straight after typing a number of ties is lost.**
   - Input: 300 sound ties, all entered. Type 400 in **Number of ties**, and don't press Enter. Click
     the **Sound** brush, and then tie 5.
   - Right: the brush is Sound, and tie 5 stays sound.
   - Seen: the buttons move down under the pointer, the brush is still Failed, and tie 5 is failed. A
     click on **Undo** after bug 1's Ctrl+Z is lost too. Bug 4 above has the same first step.

4. **With a high-contrast theme, the track has no ties.**
   - Input: the sample, with `forced-colors: active`, as a Windows contrast theme sets it
     (`Emulation.setEmulatedMedia`). Light and dark are alike.
   - Right: each tie's condition can be seen, and so can the ties to replace. That's SPEC.md's first line.
   - Seen: rails, joints and the outlines of breaches, with no ties, locks or dots. Painting
     can't be checked by eye. Five of the key's signs are blank, and the chosen brush's name
     can't be read.

### For the owner to decide

Each was tried, and README.md names none of them.

- **A drag that leaves the track paints rows that are out of sight.** Scroll until tie 501 is at the
  top, press on tie 510, and let go over the overview. Ties 410–510 are failed, and the track doesn't
  scroll to show the first 91. Dragging away is a common way to call a stroke off.
- **Clearing the browser's site data takes the survey from an open tab too.** The sample appears in
  its place with no message, and Undo doesn't bring it back, so there's no chance to save a file.
- **Typing doesn't go on after "Raise the number of ties to go on".** Type 20 there, Enter, and FFFF.
  The field reads `20ffff`, and no tie is painted. She has to leave the field first, and a click on
  the track paints a tie and moves the cursor.
- **Only the printout's first page names the survey.** The page adds no name or page number to the
  others, and the spreadsheet has the name only as its file's, and none of the limits.
