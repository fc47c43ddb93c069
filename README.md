# Frame Time Fix Board

A board for a team that's porting a game to a weaker machine. It ranks speed fixes by the scenes that they would bring up to target, allowing for savings that overlap, time that's added and bottlenecks that shift. It runs in the browser, with no server. It's written in Stet, whose pages are experimental and have been tried mostly in Chromium.

    stet run --watch    # serves it at http://127.0.0.1:8080
    stet prove          # proves the claims
    stet test           # runs the tests, some of them in Chromium
    stet release        # writes the site to site/dist

## Using it

A first visit shows a sample. Press **Start your own**, set the target, and add each scene's times for logic and drawing. Then add fixes, each of which takes a percentage off some costs, or adds time to them.

- **Board** has the cards. Drag one through Idea, Trying, Measured and Merged, or click its title to edit it. In the form, **Scene by scene** unfolds a cost's row for each scene, and those take blocks pasted from a spreadsheet.
- A card **warns** if a scene was timed on one side of the target and is counted on the other, by the rule below.
- **Ranking** has the same figures in a table that sorts.
- **Pairs** shows the fixes that only help a scene together.
- **Route** suggests which fixes to do, within the visual loss that you allow, and lists the scenes that it leaves slow. On a large board its search may give up, and it then says that there may be a better route.
- **Scene times** takes blocks pasted from a spreadsheet. Before you enter times from a newer build, **start a new baseline** there, so that merged fixes aren't counted twice.
- While any fix is merged, **a scene's form asks which build** its times are from. Saving with "Today's build" starts a new baseline, in the same step for Undo.
- Tick **What if** on any fixes to see them on the scenes' bars, where growth is red: hatched if it's tried, and underlined if it's merged. A scene's name has a tooltip with each cost's time.

The board is saved in the browser, and can be exported and imported as JSON. Changes can be undone until the page is reloaded or another tab changes the board. Press `?` for the shortcuts. If the saved board can't be read, as after a rollback, the page shows the sample and offers the saved text under **More**.

## What a fix does

- For each of its costs, a fix's estimate takes off a percentage or adds 0 to 9999.99 ms. A measurement that's faster afterwards works by its ratio, and any other adds the difference.
- A scene uses its own measurement, or else that of **Other scenes**, or else the estimate. A scene's measurements go when it's deleted, or when the fix is saved without it.
- A cost is measured if it has Other scenes, or if each scene that the fix applies to has its own measurement of it. Measured and Merged need every cost measured. Otherwise the form names the cost and the first scene that lacks one. It names a half-filled row too, which stops the save at any stage.
- If a cost is measured only scene by scene, its card strikes the estimate through, and shows the least and the most that was taken off. Scenes that got no faster stay out of that range, and if that's all of them, it says "no faster".
- A cost takes what the savings leave of its entered time, plus all added time. No fix shrinks added time until a new baseline makes it part of the entered time. A baseline that would enter more than 9999.99 ms is refused, naming the scene.
- A fix loses the scenes that are on target without it and over with it. Fixes rank by scenes gained less scenes lost. "Nearer by" is the fall in the time over target, summed over all scenes, and a rise reads as "further".
- The best route ends with the most scenes on target. Its steps name the scenes that they lose, and it lists each scene that it leaves slow.

## When the profiler and the board disagree

A measurement works by its ratio or its difference, so the board may not show the time that was measured. If Town was entered as 24 ms and timed from 30 to 22, it counts as 17.60. The board can't know which is right, so it keeps its figures, and warns by one rule:

- Take a scene's frame with the merged fixes and this fix, which is the frame **as counted**. Work it out again with the scene's own Afters for this fix in place of those costs, which is the frame **as timed**.
- If just one of the two is on target, the fix's card and form name the scene, and give both. A card names three scenes and counts the rest. A form names them all, once its costs are filled in, and goes by the stage that's chosen in it.
- For a merged fix, an After is ignored if another merged fix acts on that cost in that scene. Archived fixes say nothing.

A warning changes no frame, ranking, pair or route. And no warning doesn't mean that the two agree:

- Nothing is said if both frames are on target, or both are over, however far apart they are.
- Only a scene's own Afters are looked at, and never Other scenes or an estimate.
- It takes one fix at a time, so a pair, a route or a What if isn't checked. Nor is a cost that two merged fixes act on in a scene, by either of them.
- A new baseline enters the counted time, and the merged fix's warning goes with its card.
- The board doesn't know which build an After is from. One that was timed before another fix was merged, or before a baseline, can give a false warning or hide a true one.

## Limits

- The board is meant for up to 80 fixes and 40 scenes. Larger ones work, slowly. At that size, if every fix acts on all of 16 costs, a change or a long route can take two seconds or a little more.
- A killed browser may lose its last changes.

## Its rules

These are proved for every input, of the code in site/src/rules, except where a rule says otherwise. That the page hands that code the current board and what was typed, and draws its answers, is only tested.

### Frame times

- **A frame takes as long as its slower side,** and a side takes the sum of its costs. A fix that leaves the slower side alone saves no frame time. A fix that changes no frame time is worth nothing.
- **Overlapping fixes never save more than the entered cost,** since each shrinks what the others have left of it.
- **Added time is charged in full.** Trying one more fix never makes a side slower, unless it adds time.
- **In each scene, a fix counts once for each of its costs:** by that scene's own measurement, or else that of Other scenes, or else the estimate. A scene's own measurement changes no other scene.
- **A measurement gives just the time that was measured,** if its Before is the scene's entered time and no other fix acts on that cost. Otherwise the board may show another time, even in the scene where it was taken.
- **A fix warns of just the scenes that are on target by one of the two frames,** as timed and as counted, and gives both. An After is ignored just when the rule above says. That a form warns as its card would is only tested.
- **Merging a fix gives every scene just the frame that was forecast.**
- **Working out a scene's frame can't crash,** on the page or in the route's search, with up to a million costs and a million fixes. That covers added time, but not later sums, such as those over all the scenes. A larger board isn't refused.

### Measured and Merged

- **Today's times rest on no estimate.** A fix in Measured or Merged has at least one cost, and each is measured for Other scenes or in every scene that the fix applies to.
- **A fix that's timed in each of its scenes needs no other measurement,** to be moved or saved, if it has at least one scene. Its form still needs an estimate.
- **A card's range runs from the least to the most that its scenes' own measurements take off,** leaving out those that got no faster. Working out each scene's percentage is only tested.

### Ranking and pairs

- **A fix gains just the scenes that it brings up to target, and loses just those that it puts over.**
- **"Nearer by" is the fall in the time over target, summed over all scenes.** So a fix's credit stops at the target, or where a side that it leaves alone becomes the slower one. A fix that adds no time loses no scene, and is never further.
- **The ranking has every unmerged fix once.** It goes by scenes gained less scenes lost, then by nearer, then by less visual loss, and then by fewer days.
- **Pairs has every pair that a slow scene needs, and no other.** A scene needs a pair if the two bring it up to target and neither does alone, or if the two save it time and neither saves any alone. A pair lists just the scenes that need it, and just those that it would lose.

### The route

- **A route keeps to the visual loss that's allowed, and has no fix to spare:** dropping any one would leave fewer scenes on target.
- **It names each scene that it loses, and lists each that it leaves slow.** Whether a slow scene is rightly called out of reach is only tested.
- **Unless its search gave up, no list of the allowed fixes puts more scenes on target.** The search never gives up on 12 allowed fixes or fewer.
- **Even if it gave up, the route does as well as doing nothing, and as doing every allowed fix,** by the number of scenes on target. If no allowed fix adds time, it reaches every scene that those fixes could.
- **Ties go to the cheapest route, unless the search gave up.** That's the one with the fewest fixes of obvious loss, then the fewest of slight loss, then the fewest days, and then the fewest fixes. If it gave up, the route is still no worse than starting with every fix and dropping those that aren't needed, dearest first. The proofs use the search's own way of pricing and dropping fixes, so these counts and their order are only tested.

### Changing the board

- **A new baseline leaves both sides of every scene as they are today.** It enters today's time for each cost, moves the merged fixes to the archive, and alters no fix. It's refused just when it would enter more than 9999.99 ms, and then changes nothing. An unmerged fix may be worth more afterwards, since it can then shrink time that was added.
- **A scene's form saves the times in its fields, and no other scene's frame changes.** While a fix is merged, the form needs a build. Times from today's build are taken as they are, and saving them archives the merged fixes unaltered. A refused save changes nothing.
- **A fix's form saves what's in it.** A half-filled row stops the save, and a blank one has no measurement. A scene that the fix is saved without keeps no measurement.
- **Opening a fix and saving it changes nothing,** but for spaces around its title or note. The form asks for more first if the fix has no cost, if all its chosen scenes have been deleted, or if it's Measured or Merged with no Other scenes on a board that has no scene left.
- **A form isn't saved over another tab's change to its fix or scene.** The save is refused and nothing changes, unless that tab only deleted one of the fix's scenes, or one of the scene's costs. Delete and the cells of Scene times make no such check.
- **Unless "Today's build" is chosen, a scene isn't saved after another tab's baseline until its form has been told of the fixes that were archived.** That it's told by one refused save, which gives the reason, is only tested.
- **After one board replaces another, nothing in it is mistaken for part of the old one** by an open form or a What if.
- **A new cost starts with no time in any scene.**
- **A new scene gets only the fixes that are for every scene,** with no measurement of its own. Every unmerged one reaches it. If such a fix has a cost with no Other scenes, a Measured one goes back to Trying with its measurements, and a merged one becomes a fix for just the older scenes.
- **A deleted scene's measurements go with it.**
- **Apart from the above, changing one fix or scene leaves the rest of the board alone,** whether it's added, saved, moved or deleted.
- **A toast offers Undo only after a step has been recorded.** This is the one rule that's proved of the page itself.

### Checked as a board is read

A saved or imported board is refused if:

- a fix in Measured or Merged has no cost, or has one that's measured neither for Other scenes nor in each of its scenes
- a scene or a fix names a cost or a scene that isn't there
- a fix has a measurement for a scene that it doesn't apply to
- one of its ids hasn't been given out yet.

The archive isn't checked, since it counts toward nothing.

### Only tested

These are tested by hand-worked examples and, for the arithmetic, against a plain model on generated boards:

- How near a cost's rounding is to the exact fraction.
- The order of the pairs. The order and figures of a route's steps, and the figures for the scenes that it leaves slow.
- Why a fix gets no credit, when a card strikes an estimate through, and what it says is added. The bars, a form's preview, and the percentages and frame rates that are shown.
- Which cost or scene a refusal names, and the warnings in a scene's form.
- How a time is read and rounded, when a paste replaces what's in a field, and where a pasted block lands. It's proved that a refused block changes nothing, and that Scene times refuses one that starts off the board or has a cell that isn't a time or blank.
- That a board reads back from its export, and keeps all that it held when it's imported. That an older one loses nothing that it showed, and keeps its route.
- Which times a build puts in a scene's form, and that opening and saving a scene changes nothing.
- That a form remembers the version and the archive that it opened with.
- The forms' fields, editing costs, dragging, What if, Undo, saving, files, and asking before typing is lost.

## Where the brief was silent

- One target applies to every scene. Times are kept to 0.01 ms and the budget is rounded to match, so 16.67 ms counts as 60 fps. A cost can take up to 9999.99 ms.
- A time that's typed or pasted is rounded to 0.01 ms, halves up, before its limits are applied. It may have a decimal comma if the browser's language does.
- **In every field for a time, one pasted time replaces what's there,** unless typing has begun. It then joins the typing, and the page says so. Typing has begun if keys have changed the field, and not emptied it, since it last got the focus, an Enter or a paste that replaced it. Outside Scene times and Scene by scene, a paste of several times stops the save.
- A pasted block replaces every cell that it covers, whatever was being typed. If Scene times refuses one, the cell goes back to its saved time.
- Each fix on a cost rounds down to 0.00001 ms, and the cost is then rounded to the nearest 0.01 ms. So with several fixes, an exact time on or just above a half can come out 0.01 ms lower.
- The route's search gives up after a fixed amount of work and not of time, so a board gives the same route on any machine.
- A column keeps itself in the ranking's order.
- A board from before exports had `"stet_version": 2` is mended as it's read. Its times for costs that aren't there, and its fixes' scenes that aren't there, are dropped. A Measured or Merged fix with no costs goes back to Trying.
- Closing a form by Escape, a click outside or a reload asks first if anything has been typed, and Cancel doesn't. The project's name, the target, a cost's name and a cell of Scene times are saved at Enter or when the focus leaves, so a reload loses an entry there that's half typed.
- An import drops an archived fix's measurement of a cost or a scene that has been deleted.
- A form isn't saved if another tab has changed its fix or scene since it opened. It stays open, so that what was typed can be copied. If the other tab has only deleted one of a fix's scenes, or one of a scene's costs, the form is saved without that. A scene's form follows another tab's merges, and if it has missed one, its first save is refused. Undo doesn't free an id, so a form can't be saved over a fix that was added after its own was undone.
- If another tab starts a baseline while a scene's form is open, the form says which fixes its times must now include, and its first save is refused, unless "Today's build" was chosen. It keeps its typing, but asks for the build again if any fix is merged. If the baseline changed the form's own scene, it has to be opened again, as after any other change. Another tab's import of a board that has an archive counts as a baseline here.
- A measurement is one cost's time before and after, and it stays if the card moves back. A scene's own works by its ratio or its difference too, so it follows that scene's entered time.
- **A new scene sends a Measured fix for every scene back to Trying, if it has a cost with no Other scenes.** The fix keeps its measurements, and goes by its estimate in the new scene. The scene's form says so first, and one Undo takes back both.
- **A scene that's added later doesn't get a merged fix that has a cost with no Other scenes,** since today's times never rest on an estimate. If that fix was for every scene, it becomes a fix for the scenes that it was timed in. The form of any scene that such a fix doesn't apply to says that its figures leave out all of that fix, including any time that it adds. That's so even if you chose the fix's scenes yourself, since the board doesn't record who did. To widen it again, tick the new scene or **Applies to every scene** in the fix's form, which then asks for that scene's measurement or for Other scenes. A fix that the same save archives is left as it was.
- A fix that applies to no scene hasn't been timed in any, so it needs Other scenes to go to Measured or Merged. But one that's there already stays when its last scene is deleted.
- A scene that's unticked in a fix's form keeps its row's typing until the form is saved, and can't stop the save. A blank cell in a pasted block empties its field.
- An archived fix is never altered, so it keeps a deleted scene's measurement until the board is imported. It counts toward nothing.
- A scene's form with "Today's build" is refused if the baseline would enter more than 9999.99 ms for any scene. Its own scene goes by the times in the form, so typing over the long one lets it save.
- Pairs stay in order of the scenes that they rescue, and then of days, whatever they lose.
- A route lists a scene as out of reach only if no allowed fix adds time there, and then gives its figures with every allowed fix. Any other slow scene is "left slow", with the route's figures.

## The code

site/src/rules has the arithmetic and its claims, with no page in it. Start at frame.stet. The plain model is in plain.tests. site/src/state.stet keeps the board, and site/src/views draws it.

The page uses Stet's look, sortable, data_table, undo, uploads, icons, dialog, toasts, tabs, menus, tooltips and shortcuts. It leaves three parts that might have fitted:

- data_table's grid edits only a record's own fields, and the costs are made as the page runs. So Scene times is a data table with a field in each cell. Scene by scene is plain rows of the form, since they line up under Other scenes, and a table's sorting or paging would move where a pasted block lands.
- MultiSelect would hide the scenes that aren't chosen, where checkboxes show them all.
- extra/panes keeps its panes side by side, and here the scenes go under the board on a narrow screen.
