# Reviews

Each review is of the commit that it names. Of the bugs here, the block that's pasted into a cleared cell has been fixed since, and the other three are open.

## 2027-01-09, of c9825bd

I drove the built page in Chromium, with real keys, clicks and pastes.

- On 120 generated boards, the frames, the ranking, the pairs and the route matched a separate model that tries every list of fixes. A new baseline, an import and its Undo kept the frames.
- I tried ragged and odd pastes, decimal commas, double clicks, dragging, shortcuts inside a form, two tabs, full storage, cut and doubled import files, and deleting every scene.
- At 80 fixes, 40 scenes and 16 costs, with each cost timed in every scene, no step took over 2.5 s.

"The small board" below has a target of 50 fps, the costs AI (logic) and Shadows (drawing), and the scenes Town (AI 10, Shadows 24), Field (19, 12) and Cave (10, 22).

### Bugs

1. **A block that's pasted into a cleared cell of Scene times loses its first time, which is saved as 0.**
   - Input: in the sample, open Scene times, click Shadows in Pine forest, and delete its text. Paste the two cells `15<tab>14`, and click the Board tab.
   - Right answer: Shadows is 15.00 and Geometry 14.00, so Pine forest takes 39.60 ms and 2 of 8 scenes are on target. Those are the times that were pasted, and the page shows that frame just after the paste.
   - What it did: the cell stayed blank, and when the focus left, Shadows was saved as 0.00. Pine forest went to 24.60 ms, and the page said "3 of 8 scenes on target", with no warning. The 0 is still there after a reload. Enter does the same as leaving the cell.
   - Any typing wins over the block in this way: on the small board, type `7` over AI in Town, paste a block that starts with 11, and Tab saves 7.00. A cell that hasn't been edited takes the block rightly, and so do the Scene by scene rows.
2. **Escape drops a cost's new name without asking.** This one is small.
   - Input: on the small board, open Edit costs, type `Brains` over AI, and press Escape.
   - Right answer: the page asks first, or saves the name. README.md says that Escape "asks first if anything has been typed", and that a cost's name is saved when the focus leaves. A click outside does save it.
   - What it did: the dialog closed with no question, and the cost was still AI.

### For the owner to decide

Each of these follows README.md or looks deliberate, but could mislead a team. All are on the small board.

- **A scene can miss the time that was measured in it, once a merged fix has added to that cost.** Blur is merged, and took Field's Shadows from 12 to 22. Trim is then timed in Field, from 22 to 19, which is on target. Its card says "No scene reaches the target", and merged it gives 20.36 ms, since only the entered 12 ms shrinks.
- **A new baseline can change what an unmerged fix is worth.** With the same Blur, and Trim timed from 12 to 10.50, Trim gives Field 20.50 ms and gains nothing. After a baseline it gives 19.25 ms and "+1 scene", though nothing was timed again.
- **A new scene misses all of a fix that has one cost timed only scene by scene, even the time that it adds.** Cull is merged, with Shadows timed in each scene, and AI from 10 to 12 for Other scenes. Add Dock (AI 19, Shadows 10) from before the merged fixes. It counts as on target at 19.00 ms, where Cull's 2 ms would make it 21.00. The form does warn that Dock won't get Cull, under the words "The merged fixes are applied to these times for you".
- **The route then calls such a scene out of reach.** Cache is estimated at 10% off Shadows, timed in each scene, and in Measured. Add Dock (Shadows 21), and it's "Out of reach, even with every fix that's allowed", though Cache just hasn't been tried there.
- **A fix that's timed in each scene still needs an estimate.** A new fix with all three rows pasted in is refused with "Estimate how much each cost will change". The last ticket says that it "needs no other figure from me", and that people made figures up.
- **A card can show a figure that no scene uses.** With Other scenes from 20 to 19, and 25% off in each scene's own row, it says "Shadows −5%". That will be so wherever someone made up Other scenes before the last change.
- **Another tab's baseline overrides the build that a new scene's form has chosen.** With a merged fix that halves Shadows, enter Dock (Shadows 30) as from before the merged fixes, which previews as 15.00 ms. Start a baseline in another tab. The preview changes to 30.00 ms, the question goes, and the save isn't refused.
- **Only a form's save looks for another tab's change.** Delete fix removes a fix that another tab has merged since the form opened, though Undo brings it back. A cell of Scene times overwrites a time that another tab saved during the typing.

## 2027-01-09, of dd5d49e

The code is the same as above, so I looked elsewhere, in the built page in Chromium. I found no wrong figure, and two small bugs.

- About 18,000 random clicks and entries gave no error. In the last 6,000, the page matched a freshly loaded tab at each of 130 checks.
- I tried sorting and paging the tables, pasting on a later page and after adding a cost, dragging by keyboard, Back after another tab's merge, blocked storage, unreadable saves, odd and long names, a German browser and a phone's width.
- 16,000 pasted times that end in a half all rounded up.
- On 26 generated boards of awkward shapes, such as 68 merged fixes with 12 that add time, or 150 fixes and 80 scenes, Route opened within 0.8 s.

### Bugs

1. **After a second unreadable board, More downloads the first one in its place.** It takes two rollbacks, so it's rare.
   - Input: name the project `January`. Make the save unreadable, by changing the first `"stet_version":2` to 3 in localStorage's `board`, and reload. Name the project `March`, and do the same again. Then set the target to 60, and choose More, Download the unreadable board.
   - Right answer: the March board, or a choice of both. README.md says that the page "offers the saved text under More", and the warning has just promised that.
   - What it did: it downloaded January, with no warning, and did so after a reload too. Before the target was changed, it gave March. That board is still in localStorage, as `board.unread.2`, but the page has no way to get it.
2. **On a phone, one long scene name hides every time in Scene times.**
   - Input: in the sample, rename Harbor market to `Level_03_Harbor_Market_Night_Rain_Crowd_WorstCase`, and open Scene times in a window that's 375 px wide. `Harbor market at night, with rain and a full crowd` does it too.
   - Right answer: the times can be scrolled into view, since the name is allowed and the page has a layout for phones.
   - What it did: the pinned names covered the table. However far it was scrolled, no more than 10 px of any cell showed, so no scene's times could be read there. A scene's own form still has them.

### For the owner to decide

- **A scene that was timed as slow can count as on target.** On the small board, Cache is timed in Town from 30 to 22 ms, as in a heavier build than the one that was entered. Merged, it shows Town at 17.60 ms, and nothing says that 30 isn't the entered 24. README.md names this gap, but it's what the ticket "Record what a fix really does" complained of.
- **A time that's pasted into Other scenes or a scene's form joins what's there.** With an After of 18.00, click after the digits, paste `22` and save. The field reads 18.0022 and is saved as 18.00, so a slower result is dropped without a word. Scene times and Scene by scene replace the old time.
- **A target that isn't whole is dropped without a word.** In the sample, type `59.94` and press Tab, and it goes back to 30. Enter says only "This isn't valid."
- **Days and percentages are refused without saying what's allowed.** `1.50` or `0.25` days, and an estimate of `12.5` or `25%`, get only "This isn't valid." So does `1,5` days in a German browser, where the same form takes `12,5` for a time.
- **A scene with no times counts as on target.** On the small board, add Dock with only a name, and 1 of 3 becomes 2 of 4. Its row does say "no work".
