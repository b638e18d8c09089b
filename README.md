# Railroad Tie Renewal

Paint a mile of track tie by tie, enter your railroad's limits, and get the fewest replacements that
clear them, with a marking list to print and a place to drop each bundle of new ties.

It's a web page with no server, written in Stet. Stet's pages are experimental, and this one has only
been tried in Chromium. Its starting limits are examples, and aren't any railroad's or regulator's.

    stet run --watch    # serves the page, and needs Node 22.15 or later
    stet test           # runs the tests, most of them in Chromium. --scripts adds those of touch
    stet prove          # proves the claims
    stet release        # writes the site to site/dist

## Using it

1. The page opens on a sample mile. **New survey** starts your own, of up to 10,000 ties.
2. Pick a brush, and click or drag: **Sound**, **Worn**, **Failed**, **Curve**, **Joint**, or
   **Locked** for ties that can't be replaced, as under a crossing. To copy from a notebook, type
   S, W or F for each tie. Undo takes back a letter and returns to its tie, and a letter past the
   last tie is refused. `?` lists the keys. **Pin**, or P, puts a tie on the list.
3. Enter your limits. Breaches are highlighted as you paint, and a blue dot marks each tie to
   replace. **After the work** shows the track as it will be.
4. **Print list** prints the marks bundle by bundle, with the limits and anything that can't be met.
   **Save** offers the same as a spreadsheet: what can't be met, and then each drop with its marks.

The browser keeps one survey, which all its tabs share, and the page warns if it can't. A typed name
or number counts once you press Enter or leave its field. Undo goes back 200 steps, until the page is
left or another tab makes a change. **Save** and **Open** keep other surveys as files. Open asks
before it replaces the survey, and refuses a file that has a field it doesn't know.

Only Undo brings back a survey that's been replaced or shortened. If the saved one can't be read, the
page says so, and has no way to get it back. Text that's still in a field is lost at a reload.

## Keys, clicks and touches

**After Undo or Redo, each setting shows the value that the list is worked out from.**

- In a setting's field, or the survey's name, Ctrl+Z and Ctrl+Shift+Z do what the buttons do.
- While that field holds typing that hasn't counted, or a refused entry, Ctrl+Z takes back all of
  that and nothing else, and Ctrl+Shift+Z does nothing. Typing that's taken back can't be redone.
- Fields in dialogs, and a list's search, keep the browser's own undo, which never reaches a setting.

**A tie is painted only if you aimed at it.**

- A finger does nothing until it lifts, or has moved 15 pixels. If it has gone further sideways than
  up or down by then, it paints, and may go on to other rows. Otherwise it scrolls, and changes
  nothing but the view. If it lifts within 10 pixels, it's a tap. The overview goes by the same rule,
  and a pen counts as a finger.
- If a second finger comes down before the first has begun to paint, neither paints.
- A glide is over once nothing has scrolled for 0.15 seconds and two more frames. A finger that comes
  down sooner only stops it, even if it then holds or slides. A mouse isn't held back by a glide.
- The second half of a double click or tap paints only if the first was on the track, and the track
  hasn't moved since. The browser says what's a double click. A tap is a second one within half a
  second and 40 pixels of the last.

**A click acts on what you pressed, even if the page then moves.**

- Typing counts, or is refused, as the press leaves its field, but the page is drawn as it was until
  the click or drag is over. A click on a tie that the typed number cuts off paints nothing.
- A click is only a drag once the mouse itself has moved more than 3 pixels. From then on the stroke
  runs to the tie under the pointer, even if the wheel brought it there.

## How far a survey is entered

Many inspectors paint only the bad ties, so a survey remembers how far it has been entered.

- A new survey has no ties entered. Painting **Sound**, **Worn** or **Failed** enters every tie up to
  the furthest one painted, even if no condition changes. The other brushes enter nothing.
- **The rest are sound** enters all that remain, as one step to undo.
- Ties added by **Number of ties** aren't entered, even if they were before being cut off, and have
  no joints until they're marked.
- Ties that aren't entered are counted as sound, and are drawn paler. The screen, the printout and
  the spreadsheet name them, and nothing calls the track clear while there are any.
- How far a survey is entered is saved and undone with the rest of it, and never changes its
  breaches, list or bundles. The sample is fully entered, and so is a survey from before the page
  kept track of this.

**The page can't know that a tie was skipped** before the furthest one painted. Such a tie counts as
entered and sound, so one stray click on the last tie enters the whole track. Undo takes that back.

## Where bundles are dropped

Locked ties are under crossings and on bridges, so **no bundle is dropped at a locked tie.**

- Of the ties that aren't locked, the drops take the fewest bundles, and then the least carrying. Of
  two ties that are as good for a bundle, it takes the lower number.
- The tie right beside a locked one will do. The drop's tie may be in any condition, and needn't be
  on the list.
- One bundle may serve marks on both sides of locked ties. If every tie within the longest carry of
  them all is locked, they take more than one.
- Locking the tie under a drop moves the drop at once, and Undo moves it back. That can shift marks
  between bundles, or take another bundle. Spares are measured from where a bundle is now dropped.
- Locking ties that are under no drop moves none, unless it changes the list.

## Pins

A pin says that a tie is to be replaced, whether or not a limit calls for it.

- A stroke of **Pin** pins each worn or failed tie that it spans and that isn't locked. One that
  begins on a pinned tie unpins all that it spans. P does this at the cursor, and steps on.
- A stroke or key that changes no pin says which ties can be pinned. P still steps on. Pinning enters
  no ties.
- Painting a pinned tie Sound, or locking it, removes its pin in the same step. Other painting keeps
  it. A file with a pin on a sound or locked tie is refused.
- The list has every pinned tie, and then the fewest others that clear the limits, so a pin can take
  another tie off it. Bundles are placed for the whole list.
- Pins never change the breaches found, or what can't be met.

## Spares

With **Use spares on failed ties** on, the list and the drops are first worked out as if it were off.
Then each bundle in turn, from bundle 1, gives its spares to **extras**: failed ties that aren't
locked or listed, within the longest carry of its drop.

- The crew walks the list once, so an extra lies after every mark of the bundle before, including its
  extras, and before every mark of the next.
- Ties with a joint on them go first. Among equals, it takes those on a curve, then the nearest to
  the drop, then the lower number. Spares with no such tie stay spare.
- Using spares never adds or moves a bundle, takes a tie off the list, overdraws a bundle, or exceeds
  the longest carry. No limit depends on an extra, so a crew that's short of time may skip it.
- Extras are marks. They count in the figures, in each bundle's ties used, range and carry, and in
  **After the work**. Pinning an extra makes it an ordinary pin.

On the track, a pin is a black diamond and an extra is a plus on a white square. **After the work**
draws both as new ties. The line that describes a tie, the marking list, the printout and the
spreadsheet all say which marks are pinned or extra, and the second figure counts them.

Pins and the checkbox are saved, undone and shared between tabs with the rest of the survey. The box
starts off, and **New survey** keeps it, as does loading the sample. A survey from before there were
pins has none, and the box off.

## How it reads the brief

The brief leaves these open. They're the choices to check against your railroad's rules.

- One **worn** tie ends a row of failed ones, but doesn't count as sound. It can be replaced.
- A row, a stretch or a joint with **any tie on a curve** is held to the curve's values. If a curve
  value is looser than the straight one, the straight one is used, and the page says so.
- A **joint** is marked on its nearest tie, and needs some sound ties among that one and its
  neighbors, so the tie right under it may stay failed. Enter 0 to turn that limit off.
- Ties **beyond the ends** never count as sound. A track shorter than a stretch is checked whole.
- A limit **can't be met** if locked ties are in the way, or if it asks for more sound ties than
  there are. The list then has every tie there that can be replaced.
- **Bundles** are dropped whole, and no tie is carried further than the longest carry. So a short
  carry takes more bundles, and leaves more spares.

## Known limits

REVIEWS.md has the steps for all but the last. Of the bugs that it lists, only the first here remains.

- With a high-contrast theme, the track shows no ties, locks or dots, and the key and the chosen
  brush can't all be read.
- A drag that leaves the track goes on painting, in rows that are out of sight. Escape calls it off.
- A track shorter than a stretch needs as many sound ties as a whole one, so even a sound one may get
  "Can't be met".
- A reload puts the cursor back on tie 1, so typing on without looking paints over the first ties.
- After "Raise the number of ties to go on", letters go into that field until you leave it, and a
  click on the track to leave it paints a tie.
- The browser's own Print leaves out a limit that's typed but hasn't counted.
- Clearing the browser's site data takes the survey from an open tab too, with no message or Undo.
- The warning that a saved survey can't be read goes at the first edit.
- Only the printout's first page names the survey, and the page numbers none. The spreadsheet has the
  name only as its file's, and none of the limits.
- A bundle's flag can cover a tie's number.

## What's proved

These hold for every track and every set of limits. They're about the answers that the page works out
from a survey. **Getting your clicks and keys into the survey is only tested, and so is drawing,
printing or exporting the answers.**

Breaches:

- **Every stretch is checked.** Each failed row that's too long, each weak stretch and each weak joint
  is reported, wherever it starts.
- **Only real breaches are reported.** A row is given whole, and a joint with just its own ties. Weak
  stretches may be reported together, with the limit and the count of the worst, and every tie of
  that range is in one of them.
- **A curve gets the stricter value** of the two that you entered. A row that reaches a curve is never
  quoted a looser limit than the curve's.
- **Pins and spares change no breach,** as the track was found or after the work. That the breaches
  are grouped in the same way is only tested.

The list:

- **The list clears every limit, or the limit is named.** Every tie under a "Can't be met" is sound,
  locked or on the list. Every pinned tie is listed, and no sound or locked one is.
- **No shorter list would do,** if it has to have the pins. Extras aren't counted in that, and a crew
  may skip any of them without leaving another breach.
- **Using spares only adds extras.** It never adds or moves a bundle, or takes a mark from one. An
  extra is a failed tie that isn't locked or pinned, and there are none with the box off. Extras are
  taken in the order given under Spares, until the bundle is used up or has no tie left to take.

Bundles:

- **The bundles hold enough,** extras included. Each listed tie is marked once, in walking order,
  under a bundle that has a tie for it within the longest carry. A bundle's ties used and spare add up
  to one bundle.
- **No bundle is dropped at a locked tie,** or outside the range of its own marks.
- **Each bundle is at the best tie for its marks,** extras aside. Of the unlocked ties within the
  longest carry of them all, that's the one with the least carrying, and then the lowest number. That
  the fewest bundles are used, and which marks share one, is only tested.
- **Each mark and each drop has the right tie number and feet.** A mark also has the right condition,
  and the right note of Pinned or Extra.
- **A spreadsheet row is made for each drop, each mark and each "Can't be met",** and for any ties that
  aren't entered. Their order, their cells and writing them to the file are only tested.

Entering and editing:

- **Track is called clear only if every tie is entered and there's no breach.** There's a notice just
  when some ties aren't entered. A tie that you skipped counts as entered once you paint one beyond it.
- **Sound, Worn and Failed enter the ties up to the furthest one painted,** and no others. No other
  brush enters a tie, and nor does changing the number of ties. How far a survey is entered never
  changes its breaches, list or bundles.
- **A stroke changes only the ties from its first to its last,** or for a joint just the last. It
  paints them all, except that Pin skips those that can't be pinned. It changes nothing else about
  them, except that a tie loses its pin when it's made sound or locked.
- **Changing the number of ties keeps those that fit,** and they stay entered if they were. A new
  track is all sound, with a joint at the first tie given and at each rail's length after it.
- **A highlight that spans two rows of the screen is cut at the right ties.**

It isn't proved that the page always comes to an answer. Working one out is proved not to crash,
except in the two searches below, but it isn't proved to end.

The claims are in site/src/rules. wording.stet defines a breach as an inspector would, report.stet
gathers the claims about the answers, and promises.stet joins the two and carries them on to the
crew's lists.

## What's checked on every call

Two searches aren't proved, so proved code checks what they propose. One swaps worn ties on the list
for failed ones, and is ignored unless its list is as good. The other shares the list among bundles,
and is followed only while a bundle can hold its ties and reach them from one that isn't locked. Each
number that's typed, opened or loaded is checked against its range, and a survey is refused if a tie
that isn't entered isn't sound, or if a sound or locked tie is pinned.

## What's only tested

- Of the shortest lists, the page picks one that takes out the most failed ties. That's compared
  with every possible choice on small tracks. The search has a limit on its work, which miles of
  track in unbroken breach can reach. The list is then as short, but may have more worn ties.
- The drops use the fewest bundles, and then the least carrying, of any way to cut the list into
  runs of neighbors. That's compared with a slow search, which tries every tie that isn't locked.
- Where a plan that ignored the locks would drop no bundle at a locked tie, the drops are that plan's.
- Breaches that overlap are reported as one. That, a breach's place and problem in words, the reasons
  beside each mark, and whether locked ties are all that's in the way of a limit are compared with a
  slow model of the rules above.
- The other wording, such as the range of marks beside a bundle, and the ties that the notice names.
- All that's drawn, printed or exported, including the four figures at the top. The screen, the
  printout and the spreadsheet are compared on drawn tracks, and after drawn runs of edits.
- Laying the track out in rows, and finding the tie under the pointer. Breaches and strokes that
  span two rows are tried at each length of row: 20, 40, 50 and 80 ties.
- That the word "Curve" keeps clear of bundles' flags and ties' numbers. It takes the first room that
  its curve has in a row, and is left out where there's none.
- That a new survey starts with no ties entered, and that **The rest are sound** enters them all.
- The keys, undo, the forms, the message about pins, saving, files, and two tabs at once. A test
  checks that the survey is in the storage that outlasts a crash, but killing the browser has only
  been tried by hand.
- All of "Keys, clicks and touches". Flicks, glides and double taps are played in real time by the
  scripts in test/, on a page that's quick, slowed or stalled. Touch is emulated, and no real tablet
  or pen has been tried.

## The code

site/src/rules has no state or views. desk.stet holds the survey and the cursor, screen.stet what's
being looked at, keys.stet the keyboard, fields.stet Undo in a field, pointer.stet what each press
is meant as, and views/ draws them.

The page uses Stet's look, icons, data table, tabs, dialog, menus, toasts, tooltips, shortcuts,
uploads and undo. It leaves out extra/zoomable, since a drag paints and the track wraps to fit, and
extra/panes, since the limits need one width and move below the track on a phone. The breaches and
the printout are lists and not data tables: one is sentences, and the other is boxes to tick.
