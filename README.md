# Frame Time Fix Board

A board for a team that's porting a game to a weaker machine. It ranks speed fixes by the scenes that they would bring up to target, allowing for savings that overlap and bottlenecks that shift. It runs in the browser, with no server. It's written in Stet, whose pages are experimental and have been tried mostly in Chromium.

    stet run --watch    # serves it at http://127.0.0.1:8080
    stet prove          # proves the claims
    stet test           # runs the tests, some of them in Chromium
    stet release        # writes the site to site/dist

## Using it

A first visit shows a sample. Press **Start your own**, set the target, and add each scene's times for logic and drawing. Then add fixes, each of which takes a percentage off some costs.

- **Board** has the cards. Drag one through Idea, Trying, Measured and Merged, or click its title to edit it.
- **Ranking** has the same figures in a table that sorts.
- **Pairs** shows the fixes that only help a scene together.
- **Route** suggests which fixes to do, within the visual loss that you allow, and says what's still out of reach.
- **Scene times** takes blocks pasted from a spreadsheet. Before you enter times from a newer build, **start a new baseline** there, so that merged fixes aren't taken off twice.
- Tick **What if** on any fixes to see them on the scenes' bars.

The board is saved in the browser, and can be exported and imported as JSON. Changes can be undone until the page is reloaded or another tab changes the board. Press `?` for the shortcuts.

## Its rules

These are proved for every input, of the code in site/src/rules.

- **A frame takes as long as its slower side.** A fix that cuts nothing on that side leaves the frame time as it was, and a fix that changes no frame time is worth nothing. Adding up a side's costs is only tested.
- **Overlapping fixes never save more than the cost that they act on.** Each shrinks what the others have left, and trying one more never makes a side slower.
- **A measurement replaces its estimate.** A fix counts once for each cost, by its measurement if it has one. By itself, on a cost of the size that was measured, it gives just the time that was measured.
- **Nothing is in Measured or Merged without a measurement** of each of its costs. A saved or imported board is checked for this as it's read.
- **The ranking has every unmerged fix once, with those that gain more scenes first.** A fix gains just the scenes that are over the target without it and on target with it.
- **Every pair that's found is needed by some scene, and none that's needed is missed.** A slow scene needs a pair if the two bring it up to target and neither does alone, or if the two save it time and neither saves any alone.

These are only tested, by hand-worked examples and, for most of the arithmetic, on generated boards.

- The "nearer by" figure, how ties in the ranking are broken, and that a pair lists all of its scenes.
- That a merge gives just what was forecast, and that a new baseline leaves today's times alone.
- That a route reaches every scene that can be reached, with no step to spare. It may not be the route with the fewest days.
- All that the page draws, and its forms, dragging, Undo, saving and files.

## Where the brief was silent

- One target applies to every scene. Times are kept to 0.01 ms and the budget is rounded to match, so 16.67 ms counts as 60 fps. A cost can take up to 9999.99 ms.
- Ties on scenes go to the fix that takes more off the slow scenes' overruns, then to less visual loss, and then to fewer days. A column keeps itself in that order.
- A measurement is one cost's time before and after. Its ratio is used in every scene that the fix applies to, and it stays if the card moves back. A fix can't be recorded as making a cost slower.
- Every pair is tried at each change. With 80 fixes, 40 scenes and 16 costs, a change took about half a second in the tests' browser.

## The code

site/src/rules has the arithmetic and its claims, with no page in it. Start at frame.stet. site/src/state.stet keeps the board, and site/src/views draws it.

The page uses Stet's look, sortable, data_table, undo, uploads, icons, dialog, toasts, tabs, menus, tooltips and shortcuts. It leaves three parts that might have fitted:

- data_table's grid edits only a record's own fields, and the costs are made as the page runs. So Scene times is a data table with a field in each cell.
- MultiSelect would hide the scenes that aren't chosen, where checkboxes show them all.
- extra/panes keeps its panes side by side, and here the scenes go under the board on a narrow screen.
