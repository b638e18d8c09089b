# Railroad Tie Renewal

Paint a mile of track tie by tie, enter your railroad's limits, and get the fewest replacements that
clear them, with a marking list to print and a place to drop each bundle of new ties.

It's a web page with no server, written in Stet. Stet's pages are experimental, and this one has only
been tried in Chromium. Its starting limits are examples, and aren't any railroad's or regulator's.

    stet run --watch    # serves the page, and needs Node 22.15 or later
    stet test           # runs the tests, most of them in Chromium
    stet prove          # proves the claims
    stet release        # writes the site to site/dist

## Using it

1. The page opens on a sample mile. **New survey** starts your own, of up to 10,000 ties.
2. Pick a brush, and click or drag: **Sound**, **Worn**, **Failed**, **Curve**, **Joint**, or
   **Locked** for ties that can't be replaced, as under a crossing. To copy from a notebook, type
   S, W or F for each tie. `?` lists the keys.
3. Enter your limits. Breaches are highlighted as you paint, and a blue dot marks each tie to
   replace. **After the work** shows the track as it will be.
4. **Print list** prints the marks bundle by bundle, with the limits and anything that can't be met.

The browser keeps one survey. **Save** and **Open** keep others as files.

## How it reads the brief

The brief leaves these open. They're the choices to check against your railroad's rules.

- A **worn** tie ends a row of failed ones, but doesn't count as sound. It can be replaced.
- A row, a stretch or a joint with **any tie on a curve** is held to the curve's values. If a curve
  value is looser than the straight one, the straight one is used, and the page says so.
- A **joint** is marked on its nearest tie, and needs some sound ties among that one and its
  neighbors. Enter 0 to turn that limit off.
- Ties **beyond the ends** never count as sound. A track shorter than a stretch is checked whole.
- A limit **can't be met** if locked ties are in the way, or if it asks for more sound ties than
  there are. The list then has every tie there that can be replaced.
- **Bundles** are dropped whole, and no tie is carried further than the longest carry. So a short
  carry takes more bundles, and leaves more spares.

## What's proved

These hold for every track and every set of limits, whenever the page works out a report. They're in
site/src/rules, where report.stet gathers the main claims, and wording.stet ties the checks to the
limits as an inspector would word them.

- **Every stretch is checked.** Each row that's too long, each weak stretch and each weak joint is
  found, wherever it starts, and each finding holds a real breach. Cutting a range into the screen's
  rows loses no tie of it.
- **The list clears every limit, or the limit is named.** A limit is left in breach only where every
  tie that isn't sound or locked is already on the list. No sound or locked tie is ever listed.
- **No shorter list does that.**
- **The bundles hold enough.** Each listed tie comes from exactly one bundle, within the longest
  carry, and no bundle serves more ties than it holds.

## What's only tested

- Of the shortest lists, the page picks one that takes out the most failed ties. That's compared
  with every possible choice on small tracks. The search has a limit on its work, which a very long
  track with hardly a sound tie can reach. The list is then as short, but may have more worn ties.
- The drops use the fewest bundles, and then the least carrying, of any way to cut the list into
  runs of neighbors. That's compared with a slow search.
- That a highlight is no wider than its breaches, and the words and numbers that describe it.
- All that's drawn, printed or exported, including turning the report into tie numbers and feet.
- Painting, the keys, undo, saving, files, and two tabs at once.

## The code

site/src/rules has no state or views. desk.stet holds the survey, screen.stet what's being looked at,
keys.stet the keyboard, and views/ draws them.

The page uses Stet's look, icons, data table, tabs, dialog, menus, toasts, tooltips, shortcuts,
uploads and undo. It leaves out extra/zoomable, since a drag paints and the track wraps to fit, and
extra/panes, since the limits need one width and move below the track on a phone. The breaches and
the printout are lists and not data tables: one is sentences, and the other is boxes to tick.
