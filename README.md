# Frame Time Fix Board

This board is for a team that's porting a game to a weaker machine. You enter how long each scene spends on logic and on drawing, and the fixes that might speed them up. The board ranks the fixes by the scenes that they would bring up to your target frame rate.

It's a web page with no server, and it saves the board in your browser. It's written in Stet, whose pages are experimental and have been tried mostly in Chromium. To start it, run this and open http://127.0.0.1:8080:

    stet run --watch

## An example

A *cost* is one thing that the profiler times, such as AI or Shadows. Each is on the logic *side* or the drawing side.

1. A first visit shows a sample. Press **Start your own**, and set the target to 50 fps, which allows 20.00 ms for a frame.
2. Press **Add scene** for each of these, and leave the other costs blank. The page then says "1 of 3 scenes on target".

   | Name  | AI | Shadows | Its frame takes |
   |-------|----|---------|-----------------|
   | Town  | 10 | 24      | 24.00 ms        |
   | Field | 19 | 12      | 19.00 ms        |
   | Cave  | 22 | 23      | 23.00 ms        |

3. Press **New fix**, and save Cache, with Shadows as its cost and an estimate of 25% less. Then save Sleep, with AI and 20% less.
4. Open **Ranking**. Cache is first, since it gains Town, and gets the scenes 5.00 ms nearer to the target in all. Sleep gains nothing and is 0.00 ms nearer, since Cave would still wait for its drawing.
5. Go back to **Board**, and press **Start** and then **Measure** on Cache's card. Suppose that the profiler showed Shadows going from 24 ms to 19.20. Enter those as Before and After, and save. Cache now counts as 20% off.
6. Press **Merge** on its card. The scenes take 19.20, 19.00 and 22.00 ms, so 2 of 3 are on target. Cave now waits for its logic, and Sleep's card says that it would gain Cave.

[site/src/readme.tests](site/src/readme.tests) follows these steps.

## The rest of the page

- **Board** has a card for each fix, which you can also drag through Idea, Trying, Measured and Merged. Click a card's title to open its form. There, **Scene by scene** has a row for each scene's own measurement, and **Other scenes** is the measurement for the rest.
- **Pairs** shows the fixes that only help together, and **Route** suggests which fixes to do.
- **Scene times** has every entered time in one table. Before you enter times from a newer build, **start a new baseline** there, so that merged fixes aren't counted twice.
- **What if** shows the fixes that you tick on the scenes' bars. Added time is red, and is hatched if it's tried or underlined if it's merged. A scene's name has a tooltip with each cost's time.
- The top bar exports and imports the board as JSON. It can undo changes until the page is reloaded or another tab changes the board. Press `?` for the shortcuts.

## Rules that always hold

These rules are proved, except where one says otherwise. [What is proved](#what-is-proved-and-what-is-only-tested) says how far that goes.

### Frame times

- **A frame takes as long as its slower side,** and a side takes the sum of its costs. So speeding up the other side earns no credit.
- **Overlapping fixes never save more than the entered cost,** since each shrinks what the others have left of it.
- **Added time is charged in full.** No fix shrinks it until a new baseline makes it part of the entered time. A fix that adds no time never makes a side slower, so it loses no scene and gets no further from the target.
- **A measurement replaces its estimate,** which is a percentage to take off or a time to add. For each of a fix's costs, a scene uses its own measurement, or else that of Other scenes, or else the estimate, and never another scene's own.
- **A measurement works by its ratio if it got faster, and otherwise adds the difference.** It gives just the measured time if its Before is the scene's entered time, and no other fix acts on that cost. Otherwise the board may show another time, even in the scene where it was taken.
- **Today's times rest on no estimate.** A fix can go to Measured or Merged just when it has at least one cost, and each is measured for Other scenes or in every scene that the fix applies to. A fix for no scene needs Other scenes to get there, but one that's there stays when its last scene is deleted.
- **Merging a fix gives every scene just the frame that was forecast.**

### Ranking, pairs and the route

- **A fix gains just the scenes that it brings up to target, and loses just those that it puts over.** "Nearer by" is the fall in the time over target, summed over all scenes.
- **The ranking has every unmerged fix once.** It goes by scenes gained less scenes lost, then by nearer, then by less visual loss, and then by fewer days.
- **Pairs has every pair that a slow scene needs, and no other.** A scene needs a pair if the two bring it up to target and neither does alone, or if the two save it time and neither saves any alone. A pair lists just the scenes that need it, and just those that it would lose.
- **A route keeps to the visual loss that you allow, and has no fix to spare.** It names each scene that it loses, and lists each that it leaves slow.
- **Unless its search gave up, a route puts the most scenes on target, and is the cheapest that does.** The search never gives up on 12 allowed fixes or fewer.
- **Even if it gave up, a route has as many scenes on target as doing nothing, and as doing every allowed fix.** It's also no worse than starting with every fix and dropping those that aren't needed, dearest first. If no allowed fix adds time, it reaches every scene that those fixes could.

### What a card says

- **A fix warns of just the scenes where the profiler and the board disagree.** If Town was entered as 24 ms and timed from 30 to 22, the board counts it as 17.60. The frame *as counted* has the merged fixes and this one. The frame *as timed* has the scene's own Afters for this fix in place of those costs. If just one of the two is on target, the warning gives both. A merged fix's After is ignored if another merged fix acts on that cost in that scene.
- **If a cost is measured only scene by scene, its range runs from the least to the most that was taken off.** Scenes that got no faster stay out of it.

### Changing the board

- **A new baseline leaves both sides of every scene as they are today.** It enters today's time for each cost, and moves the merged fixes to the archive unaltered. It's refused just when it would enter more than 9999.99 ms.
- **A scene's form saves the times in its fields, and no other scene's frame changes.** While a fix is merged, it needs to know which build they're from. Saving times from "Today's build" first starts a new baseline for the other scenes, and then takes these times as they are.
- **A new scene gets the fixes that are for every scene, and no others.** It has measured none of them, so a cost with no Other scenes has only its estimate to go by there. A Measured fix with such a cost goes back to Trying, and keeps its measurements. A merged one is the exception: it becomes a fix for just the older scenes.
- **A new cost starts with no time in any scene.**
- **A fix's form saves what's in it.** A half-filled row stops the save, and a blank one has no measurement. A scene's measurements go when it's deleted, or when the fix is saved without it.
- **Opening a fix and saving it changes nothing,** but for spaces around its title or note. The form asks for more first if the fix has no cost, if all its chosen scenes have been deleted, or if it's Measured or Merged with no Other scenes on a board that has no scene left.
- **Apart from the above, changing one fix or scene leaves the rest of the board alone.**
- **Scene times refuses a pasted block that starts off the board,** or has a cell that's neither a time nor blank.
- **A save, a baseline or a pasted block that's refused changes nothing on the board.**
- **A toast offers Undo only after a step has been recorded.**

### Other tabs

- **A form isn't saved over another tab's change to its fix or scene.** If that tab only deleted one of the fix's scenes, or one of the scene's costs, the form is saved without it.
- **After another tab's baseline, a scene isn't saved until its form has been told of the fixes that were archived,** unless "Today's build" is chosen. Nor is it saved from a tab that has missed a change to the merged fixes.
- **Neither Undo nor an import frees an id.** So an open form or a What if can't mistake something new for something old.

## Other rules

These rules are only tested.

### Entering times

- One target applies to every scene. Times are kept to 0.01 ms, and the target is rounded to match, so 16.67 ms counts as 60 fps.
- A time that you enter is rounded, halves up, and then has to be from 0 to 9999.99 ms. It may have a decimal comma if the browser's language does.
- One pasted time replaces what's in a field. But if typing has begun, it joins the typing, and the page says so. Typing has begun if keys have changed the field, and not emptied it, since it last got the focus, an Enter or a paste that replaced it.
- Scene times and Scene by scene take a block from a spreadsheet, which replaces every cell that it covers. In Scene times, a blank cell counts as 0, a short row leaves the rest of its row alone, and a refused block puts back the cell's saved time. In Scene by scene, a blank cell empties its field, and so does one that's missing from a short row. Anywhere else, a paste of several times stops the save.
- The project's name, the target, a cost's name and a cell of Scene times are saved at Enter or when the focus leaves. If you've typed in a fix's form, a scene's form or a New cost field, closing it by Escape, a click outside or a reload asks first. Cancel doesn't ask.

### Figures

- Each fix on a cost rounds down to 0.00001 ms, and the cost is then rounded to the nearest 0.01 ms. So with several fixes, an exact time on or just above a half can come out 0.01 ms lower.
- A column of unmerged cards keeps itself in the ranking's order. A rise in the time over target reads as "further". Pairs go by the scenes that they rescue, and then by days, whatever they lose.
- A card strikes out the estimate of a cost that's measured, and says "no faster" if no scene is left for its range. A measurement stays if the card moves back.
- A card's warning names three scenes and counts the rest. The fix's form names them all, once its costs are filled in, and goes by the stage that's chosen there. A warning changes no figure, and an archived fix gives none.
- The cheapest route has the fewest fixes of obvious loss, then the fewest of slight loss, then the fewest days, and then the fewest fixes.
- The route's search gives up after a fixed amount of work, so a board has the same route on any machine. The page then says that there may be a better one.
- A route calls a scene out of reach only if no allowed fix adds time there, and then gives its figures with every allowed fix. Any other slow scene is "left slow", with the route's figures.

### Forms

- A refusal names the cost and the first scene that lacks a measurement, a half-filled row, or the scene that's too slow for a baseline.
- A scene that's unticked in a fix's form keeps its row's typing until the form is saved, and can't stop the save.
- In a scene's form, the fields that you haven't typed in follow the build. Opening a scene and saving it changes nothing. One Undo takes back a save, with any baseline or change to a fix that came with it.
- A scene's form says which fixes its save will send back to Trying. It also names each merged fix that has a cost with no Other scenes and doesn't apply to this scene, even if you chose that fix's scenes yourself. The scene's figures leave out all of that fix, including any time that it adds. To give it the fix, tick the scene or **Applies to every scene** in the fix's form, and enter a measurement.
- A form that's refused for another tab's change stays open, so that you can copy what you typed. If its own fix or scene has changed, even by a baseline, you have to open it again.
- A scene's form follows another tab's merges. If it has missed one, or a baseline, one refused save tells it. After a baseline it names the fixes that its times must now include, and asks for the build again if any fix is merged. Another tab's import of a board that has an archive counts as a baseline.

### Saved boards

- A board reads back from its export, and keeps all that it held when it's imported. But an import drops an archived fix's measurements of costs and scenes that have been deleted. Until then the archive keeps them, since it's never altered or checked, and counts toward nothing.
- A board is checked each time that it's read. It's refused if a fix is in Measured or Merged without its measurements, if a cost or a scene that it names isn't there, if a fix has a measurement for a scene that it doesn't apply to, or if one of its ids hasn't been given out yet.
- If the saved board can't be read, as after a rollback, the page shows the sample, and offers a download under **More**.
- An older board keeps its figures and its route. One from before exports had `"stet_version": 2` is mended as it's read. Times for costs that aren't there are dropped, and so are fixes' scenes that aren't there. A Measured or Merged fix with no costs goes back to Trying.

## What is proved, and what is only tested

The rules that always hold are proved for every input, of the code in site/src/rules. Only the one about a toast's Undo is proved of the page itself. That the page hands that code the current board and what was typed, and draws its answers, is only tested. So are these parts of those rules:

- The proofs use the search's own way of pricing and dropping fixes, so what makes a route cheaper, or a fix dearer, is only tested. So are the order and figures of a route's steps.
- That a form warns as its card would is only tested, and so is each scene's percentage in a card's range.
- That a form remembers the fix, the scene and the archive that it opened with is only tested.

"Can't crash" is proved of two functions, `timing_cannot_crash` and `search_timing_cannot_crash`. They make the same calls that the page and the route's search make to work out a scene's frame, and nothing calls them. The proof covers up to a million costs and a million fixes, with added time, but not later sums such as those over all the scenes. A larger board isn't refused.

Everything else is only tested, by examples that were worked out by hand. The arithmetic is also compared with a plain model on generated boards.

## Limits

- The board is meant for up to 80 fixes and 40 scenes. Larger ones work, slowly. At that size, if every fix acts on all of 16 costs, a change or a long route can take two seconds or a little more.
- The target and percentages must be whole, and days are in tenths.
- A scene with no times counts as on target.
- A fix that's timed in each scene still needs an estimate.
- A card shows the figure for Other scenes even if every scene has its own.
- Having no warning doesn't mean that the profiler and the board agree. Nothing is said if both frames are on the same side of the target, however far apart they are. Other scenes, estimates, pairs, routes and What if aren't checked. The board doesn't know which build an After is from, so one from before another merge or a baseline can give a false warning or hide a true one.
- Delete and the cells of Scene times don't check for another tab's change.
- Escape drops a cost's half-typed new name without asking. A reload loses a half-typed entry in any field that's saved at Enter, and a killed browser may lose its last changes.
- After a second unreadable board, More can download the first.
- On a phone, a very long scene name hides the times in Scene times.

## The code

    stet prove      # proves the claims
    stet test       # runs the tests, some of them in Chromium
    stet release    # writes the site to site/dist

site/src/rules has the arithmetic and its claims, with no page in it. Start at frame.stet. board.stet has what's saved, and its parts in board/ change it. route.stet lists the stages of the route's search. The plain model is in plain.tests. site/src/state.stet keeps the board, site/src/views draws it, and site/src/two_tabs has the tests of two tabs at once.

The page uses Stet's look, sortable, data_table, undo, uploads, icons, dialog, toasts, tabs, menus, tooltips and shortcuts. It leaves three parts that might have fitted:

- data_table's grid edits only a record's own fields, and the costs are made as the page runs. So Scene times is a data table with a field in each cell. Scene by scene is plain rows of the form, since they line up under Other scenes, and a table's sorting or paging would move where a pasted block lands.
- MultiSelect would hide the scenes that aren't chosen, where checkboxes show them all.
- extra/panes keeps its panes side by side, and here the scenes go under the board on a narrow screen.
