# Railroad Tie Renewal

This page is for a track inspector who has walked a stretch of freight line, and now has to say which
wooden ties to replace. You paint each tie as sound, worn or failed, and give your railroad's limits.
The page finds each **breach**, which is a place where the track breaks one of those limits, and picks
the fewest ties to replace that will clear them. It then prints a marking list for the crew, with a
place to drop each bundle of new ties.

There are three kinds of breach, and each limit has a stricter value for curves.

| Breach | Starting limit on straight track | On a curve |
|-|-|-|
| Too many failed ties come in a row. | At most 3 | At most 2 |
| A stretch has too few sound ties. | At least 12 in any 24 | At least 14 |
| A rail joint has too few sound ties. | At least 1 of its 3 | At least 2 |

These starting limits are examples, and aren't any railroad's or regulator's. Before you rely on a
list, check [the page's choices](#choices-to-check-against-your-railroads-rules) against your own
rules, and read its [known limits](#known-limits).

## Starting it

The page is written in Stet. It runs in the browser with no server, and keeps your survey there. With
Stet and Node 22.15 or later installed, run this in the project's folder, and open
http://127.0.0.1:8080.

    stet run --watch

## A first survey

The page opens on a sample mile. This example replaces that with 30 ties, and uses the starting limits.

1. Click **New survey**, type 30 in **Ties walked**, and click **Start**.
2. Type `SSSFFFFSSS`. Each letter records one tie: S is sound, W is worn and F is failed.
3. Read the four figures at the top. They show 1 breach, 1 tie to replace, 1 bundle, and 0 limits that
   can't be met "in the ties entered so far". A notice says that ties 11–30 aren't entered yet. On
   the track, ties 4–7 are outlined, and a blue dot marks tie 7 as the one to replace.
4. Click **Breaches**. It says that ties 4–7 are "4 failed in a row, limit 3".
5. Click **The rest are sound**. The last figure now says "the list clears every limit".
6. Click **Print list**. The printout gives your limits, and then tells the crew this:

       Bundle 1: drop at tie 7, 10 ft        1 to use, 15 spare
       7 failed, 10 ft

## Surveying your own track

A survey can have up to 10,000 ties, which is about three miles.

1. **Record the ties.** Type them as above, or pick the **Sound**, **Worn** or **Failed** brush and
   click or drag along the track. Press `?` for a list of the keys.
2. **Mark the track** with the **Curve** and **Joint** brushes. Use **Locked** for ties that can't be
   replaced, as under a crossing or on a bridge. Use **Pin** for a tie that you want replaced whether
   or not a limit calls for it.
3. **Give your limits,** the size of a bundle, and the longest carry, which is how far the crew may
   carry a new tie. The breaches and the list follow as you work. If you turn on **Use spares on
   failed ties**, what's left of each bundle goes to other failed ties nearby, which are called extras.
4. **Check the result.** **After the work** shows the track as it will be. Where no list could clear a
   limit, the page says "Can't be met".
5. **Hand it on.** **Print list** prints each tie to replace, which is called a mark, under its
   bundle, with the limits and anything that can't be met. **Save** offers a spreadsheet that has what
   can't be met, and then each drop with its marks.

## What's proved

A proof covers every track and every set of limits, where a test tries only some. These proofs are
about the answers that the page works out from a survey. **Getting your clicks and keys into the
survey is only tested, and so is drawing, printing or exporting the answers.**

About breaches:

- **Every stretch is checked.** Each failed row that's too long, each weak stretch and each weak joint
  is reported, wherever it starts. A highlight that spans two rows of the screen is cut at the right
  ties.
- **Only real breaches are reported.** A row is given whole, and a joint with just its own ties. Weak
  stretches may be reported together, with the limit and the count of the worst, and every tie of
  that range is in one of them.
- **A curve gets the stricter** of the two values that you gave. A row that reaches a curve is never
  quoted a looser limit than the curve's.
- **Pins and spares change no breach,** as the track was found or after the work.
- **Track is called clear only if every tie is entered and there's no breach.** There's a notice just
  when some ties aren't entered. How far a survey is entered never changes its breaches, list or
  bundles.

About the list:

- **The list clears every limit, or the limit is named.** Every tie under a "Can't be met" is sound,
  locked or on the list. Every pinned tie is listed, and no sound or locked one is.
- **No shorter list would do,** if it has to have the pins. Extras aren't counted in that, and a crew
  that's short of time may skip any of them without leaving another breach.
- **Using spares only adds extras.** It never adds or moves a bundle, or takes a mark from one. There
  are no extras with the box off, and with it on they're just those described under [Spares](#spares).

About bundles:

- **The bundles hold enough,** extras included. Each listed tie is marked once, in walking order,
  under a bundle that has a tie for it within the longest carry. A bundle's ties used and spare add up
  to one bundle.
- **No bundle is dropped at a locked tie,** or outside the range of its own marks.
- **Each bundle is at the best tie for its marks,** extras aside. Of the unlocked ties within the
  longest carry of them all, that's the one with the least carrying, and then the lowest number.
- **Each mark and each drop has the right tie number and feet.** A mark also has the right condition,
  and the right note of Pinned or Extra.
- **A spreadsheet row is made for each drop, each mark and each "Can't be met",** and for any ties that
  aren't entered.

About editing:

- **A stroke changes only the ties from its first to its last,** or for a joint just the last. It
  paints them all, except that Pin skips those that can't be pinned. It changes nothing else about
  them, except that a tie loses its pin when it's made sound or locked.
- **Sound, Worn and Failed enter the ties up to the furthest one painted,** even if no condition
  changes, and no others. No other brush enters a tie, and nor does changing the number of ties.
- **Changing the number of ties keeps those that fit,** and they stay entered if they were. A new
  track is all sound, with a joint at the first tie given and at each rail's length after it.

It isn't proved that the page always comes to an answer. Working one out is proved not to crash,
except in two searches, but it isn't proved to end.

Those two searches aren't proved, so **proved code checks what they propose on every call.** One swaps
worn ties on the list for failed ones, and is ignored unless its list is as good. The other shares the
list among bundles, and is followed only while a bundle can hold its ties and reach them from one that
isn't locked. Each number that's typed, opened or loaded is checked against its range too. A survey
is refused if a tie that isn't entered isn't sound, or if a sound or locked tie is pinned.

## What's only tested

- That the list takes out the most failed ties is compared with every possible choice on small tracks.
- That the drops take the fewest bundles and the least carrying, and so which marks share a bundle,
  is compared with a slow search that tries every unlocked tie. Tests also check that locks change no
  drop unless a plan that ignored them would drop a bundle on one.
- A slow model of the rules checks how breaches are grouped, a breach's place and problem in words,
  the reasons beside each mark, and whether locked ties are all that's in the way of a limit. That
  pins and spares don't change the grouping is also only tested.
- The other wording is only tested, such as the range of marks beside a bundle, and the ties that the
  notice names.
- So is all that's drawn, printed or exported, including the four figures, and the order and cells of
  the spreadsheet's rows. The screen, the printout and the spreadsheet are compared on random tracks,
  and after random runs of edits.
- Laying the track out in rows, and finding the tie under the pointer, are tried at each length of
  row: 20, 40, 50 and 80 ties. Tests also check where the word "Curve" goes.
- Tests check that a new survey has no ties entered, and that **The rest are sound** enters them all.
- The keys, Undo, the forms, the messages, saving, files and two tabs at once are only tested. A test
  checks that the survey is in the storage that outlasts a crash, but killing the browser has only
  been tried by hand.
- All of [Keys, clicks and touches](#keys-clicks-and-touches) is only tested. Flicks, glides and double
  taps are played in real time, on a page that's quick, slowed or stalled.

Two reviews also compared 700 random surveys with models of their own, and all agreed. Those models
weren't kept.

## The rules in detail

These add to the rules that are proved above, and don't repeat them.

### Choices to check against your railroad's rules

The brief in SPEC.md leaves these open, so they're the owner's to confirm.

- One **worn** tie ends a row of failed ones, but doesn't count as sound. It can be replaced. So in
  sound track, `FFFWFFFWFFF` is no breach of the starting limits, with nine ties of eleven failed.
- A row, a stretch or a joint with **any tie on a curve** is held to the curve's values. If a curve
  value is looser than the straight one, the page says so.
- A **joint** is marked on its nearest tie, and needs some sound ties among that one and its
  neighbors. So the tie right under it may stay failed, and with the starting limits on straight
  track, so may one of its neighbors. A limit of 0 turns this off.
- Ties **beyond the ends** never count as sound. A track shorter than a stretch is checked whole.
- A limit **can't be met** if locked ties are in the way, or if it asks for more sound ties than
  there are.
- **Bundles** are dropped whole, so a short carry takes more bundles, and leaves more spares.

### The list, and pins

- Breaches of one kind that overlap are reported as one, except that each joint has its own.
- Of the shortest lists, the page picks one that takes out the most failed ties.
- A pinned tie counts toward clearing the limits, so a pin can take another tie off the list. Bundles
  are placed for the whole list, pins included.
- A stroke of **Pin** pins each worn or failed tie that it spans and that isn't locked. One that
  begins on a pinned tie unpins all that it spans. P does this at the cursor, and steps on.
- A stroke or key that changes no pin says which ties can be pinned. P still steps on.

### Where bundles are dropped

- Of all the ways to cut the list into runs of neighbors, the drops take the one with the fewest
  bundles, and then the least carrying.
- The tie right beside a locked one will do for a drop. The drop's tie may be in any condition, and
  needn't be on the list.
- One bundle may serve marks on both sides of locked ties. If every tie within the longest carry of
  them all is locked, they take more than one.
- Locking the tie under a drop moves the drop at once, and Undo moves it back. That can shift marks
  between bundles, or take another bundle. Spares are measured from where a bundle is now dropped.
- Locking ties that are under no drop moves none, unless it changes the list.

### Spares

With **Use spares on failed ties** on, the list and the drops are first worked out as if it were off.
Then each bundle in turn, from bundle 1, gives its spares to extras. An extra is a failed tie that
isn't locked, pinned or listed, within the longest carry of the drop.

- The crew walks the list once, so an extra lies after every mark of the bundle before, including its
  extras, and before every mark of the next.
- Ties with a joint on them go first. Among equals, the bundle takes those on a curve, then the
  nearest to the drop, then the lower number. It goes on until it's used up or has no tie left to
  take, and the rest stay spare.

### What's shown

- Extras are marks. They count in the figures, in each bundle's ties used, range and carry, and in
  **After the work**. Pinning an extra makes it an ordinary pin.
- On the track, a pin is a black diamond and an extra is a plus on a white square. **After the work**
  draws both as new ties.
- The line that describes a tie, the marking list, the printout and the spreadsheet all say which
  marks are pinned or extra, and the second figure counts them.
- The word "Curve" keeps clear of bundles' flags and ties' numbers. It takes the first room that its
  curve has in a row, and is left out where there's none.

### How far a survey is entered

Many inspectors paint only the bad ties, so a survey remembers how far it has been entered.

- A new survey has no ties entered, and the sample has them all.
- **The rest are sound** enters all that remain, as one step to undo.
- Ties added by **Number of ties** aren't entered, even if they were before being cut off.
- Ties that aren't entered are counted as sound, and are drawn paler. The screen, the printout and
  the spreadsheet name them.

### Saving and Undo

- The browser keeps one survey, which all its tabs share, and the page warns if it can't. The pins,
  the spares box and how far the survey is entered are saved and undone with the rest of it.
- Undo goes back 200 steps, until the page is left or another tab makes a change.
- **Save** and **Open** keep other surveys as files. A file is named for its survey, without any
  spaces at the ends, or is called Survey if there's no name.
- **Open** asks before it replaces the survey, and refuses a file that has a field it doesn't know.
- The spares box starts off. **New survey** keeps it and the other settings, and so does loading the
  sample.
- A survey from before there were pins has none, and the box off. One from before the page kept track
  of entering is fully entered.

### Keys, clicks and touches

A typed name or number counts once you press Enter or leave its field. On the track, Undo takes back
a letter and returns to its tie, and a letter past the last tie is refused.

**After Undo or Redo, each setting shows the value that the list is worked out from.**

- In a setting's field, or the survey's name, Ctrl+Z and Ctrl+Shift+Z do what the buttons do.
- While that field holds typing that hasn't counted, or a refused entry, Ctrl+Z takes back all of
  that and nothing else, and Ctrl+Shift+Z does nothing. Typing that's taken back can't be redone.
- Fields in dialogs, and a list's search, keep the browser's own undo, which never reaches a setting.

**A tie is painted only if you aimed at it.**

- Only a mouse's left button paints or moves the cursor.
- A finger does nothing until it lifts, or has moved 15 pixels. If it has gone further sideways than
  up or down by then, it paints, and may go on to other rows. Otherwise it scrolls, and changes
  nothing but the view. If it lifts within 10 pixels, it's a tap. The overview goes by the same rule,
  and a pen counts as a finger.
- If a second finger comes down before the first has begun to paint, neither paints. One that comes
  down later is ignored.
- The track glides on after a flick, until nothing has scrolled for 0.15 seconds and two more frames.
  A finger that comes down sooner only stops it, even if it then holds or slides. A mouse isn't held
  back by a glide.
- The second half of a double click or tap paints only if the first was on the track, and the track
  hasn't moved since. The browser says what's a double click. A tap is a second one within half a
  second and 40 pixels of the last.

**A click acts on what you pressed, even if the page then moves.**

- Typing counts, or is refused, as the press leaves its field, but the page is drawn as it was until
  the click or drag is over. A click on a tie that the typed number cuts off paints nothing.
- A click is only a drag once the mouse itself has moved more than 3 pixels. From then on the stroke
  runs to the tie under the pointer, even if the wheel brought it there.

## Known limits

The first is a bug. The owner has yet to decide whether any of the others should change.

- With a high-contrast theme, light or dark, the track shows no ties, locks or dots. Five of the key's
  signs are blank, and the chosen brush's name can't be read.

These can make a list wrong or misleading:

- The page can't know that you skipped a tie before the furthest one painted, so that tie counts as
  entered and sound. One stray click on the last tie enters the whole track, and a survey that wasn't
  walked can then be called clear. Undo takes that back.
- Ties added by **Number of ties** have no joints until you mark them, and the page doesn't say so.
  It can call the list clear while failed ties lie where the next joint would be.
- A track shorter than a stretch needs as many sound ties as a whole one, so ten ties that are all
  sound get "Can't be met".
- The search for the most failed ties has a limit on its work, which miles of track in unbroken breach
  can reach. The list is then as short, but may have more worn ties. On 36 long, bad tracks, lifting
  that limit saved no worn tie.
- The browser's own Print uses the old value of a limit that's typed but hasn't counted, though the
  field shows the new one.

These can paint ties that you didn't mean to:

- A drag that leaves the track goes on painting, in rows that are out of sight, and the track doesn't
  scroll to show them. Escape calls it off, but letting go elsewhere doesn't.
- A reload puts the cursor back on tie 1, so typing on without looking paints over the first ties.
- After "Raise the number of ties to go on", letters go into that field until you leave it. A click
  on the track to leave it paints a tie and moves the cursor.

These can lose work:

- Only Undo brings back a survey that's been replaced or shortened, so after a reload it's gone. So is
  any text that was still in a field.
- If the saved survey can't be read, the page says so, but has no way to get it back, and the warning
  goes at the first edit.
- Clearing the browser's site data takes the survey from an open tab too. The sample appears in its
  place, with no message or Undo.

And these are the rest:

- Only the printout's first page names the survey, and the page numbers none. The spreadsheet has the
  name only as its file's, and none of the limits.
- A bundle's flag can cover a tie's number.
- At 10,000 ties, a key has taken up to 0.6 seconds.
- Stet's pages are experimental, and this one has only been tried in headless Chromium. Touch and high
  contrast were emulated, and no real tablet or pen has been tried.

## The code

    stet test           # runs the tests, most of them in Chromium. --scripts adds those in test/
    stet prove          # proves the claims
    stet release        # writes the site to site/dist

The code is in site/src. A view reads `desk.survey` and `desk.report`, and calls `edits.change` to
change the survey. A new setting is drawn with a field from fields.stet, which says how.

| Where | What it does |
|-|-|
| rules/ | Works out every answer, with no state or views. report.stet is the place to start. |
| saved.stet | Keeps the survey in the browser. |
| hold.stet | Keeps the page as it was while a press makes some typing count. |
| stroke.stet, cursor.stet | Hold the stroke that's being drawn, and the tie that the keys act on. |
| desk.stet | Puts the held survey and the stroke together, and has all that follows from them. |
| edits.stet | Makes every change, and undoes it. |
| screen.stet | Holds what's being looked at: the tab, the brush and the place on the track. |
| keys.stet, refusals.stet | Run the keyboard, and say why a key or a stroke did nothing. |
| fields.stet | Draws the settings' fields, and handles Ctrl+Z in them. |
| pointer/ | press.stet tells what a press is meant as, with a file beside it for each of glides, double clicks, the wait for a click, and messages. Views hear presses through area.stet. |
| app.stet, views/ | Draw the page and the printout. |

The claims are in rules/. There, definitions.stet defines a breach as an inspector would, report.stet
gathers the claims about the answers, and promises.stet joins the two and carries them on to the
crew's lists. Those definitions, the spec functions and the slow model in model.tests can look like
copies of the code, but they're what it's checked against, so don't merge them with it.

The tests of x.stet are beside it in x.tests. Those in features/ follow one feature through the whole
page, and the page tests share the helpers in pages.tests. The scripts in the project's test/ folder
drive Chromium in real time, for what a page test can't do, such as a flick or a middle click. To run
one alone, run `stet build`, and then `SITE=site/tmp/site node test/tapping.mjs`.

The page uses Stet's look, icons, data table, tabs, dialog, menus, toasts, tooltips, shortcuts,
uploads and undo. It leaves out extra/zoomable, since a drag paints and the track wraps to fit, and
extra/panes, since the limits need one width and move below the track on a phone. The breaches and
the printout are lists and not data tables: one is sentences, and the other is boxes to tick.
