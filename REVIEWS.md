# Reviews

## 2027-01-09, of c9825bd

I drove the built page in Chromium, with real keys, clicks and pastes.

- On 120 generated boards, the frames, the ranking, the pairs and the route matched a separate model that tries every list of fixes. A new baseline, an import and its Undo kept the frames.
- I tried ragged and odd pastes, decimal commas, double clicks, dragging, shortcuts inside a form, two tabs, full storage, cut and doubled import files, and deleting every scene.
- At 80 fixes, 40 scenes and 16 costs, with each cost timed in every scene, no step took over 2.5 s.

"The small board" below has a target of 50 fps, the costs AI (logic) and Shadows (drawing), and the scenes Town (AI 10, Shadows 24), Field (19, 12) and Cave (10, 22).

### Bugs

1. **A block that's pasted into a cleared cell of Scene times loses its first time, which is saved as 0.**
   - Input: in the sample, open Scene times, click Shadows in Pine forest, and delete its text. Paste the two cells `15<tab>14`, and click the Board tab.
   - Right answer: Shadows is 15.00 and Geometry 14.00, so Pine forest takes 39.60 ms and 2 of 8 scenes are on target. Those are the times that were pasted, and the page shows that frame just after the paste.
   - What it did: the cell stayed blank, and when the focus left, Shadows was saved as 0.00. Pine forest went to 24.60 ms, and the page said "3 of 8 scenes on target", with no warning. The 0 is still there after a reload. Enter does the same as leaving the cell.
   - Any typing wins over the block in this way: on the small board, type `7` over AI in Town, paste a block that starts with 11, and Tab saves 7.00. A cell that hasn't been edited takes the block rightly, and so do the Scene by scene rows.
2. **Escape drops a cost's new name without asking.** This one is small.
   - Input: on the small board, open Edit costs, type `Brains` over AI, and press Escape.
   - Right answer: the page asks first, or saves the name. README.md says that Escape "asks first if anything has been typed", and that a cost's name is saved when the focus leaves. A click outside does save it.
   - What it did: the dialog closed with no question, and the cost was still AI.

### For the owner to decide

Each of these follows README.md or looks deliberate, but could mislead a team. All are on the small board.

- **A scene can miss the time that was measured in it, once a merged fix has added to that cost.** Blur is merged, and took Field's Shadows from 12 to 22. Trim is then timed in Field, from 22 to 19, which is on target. Its card says "No scene reaches the target", and merged it gives 20.36 ms, since only the entered 12 ms shrinks.
- **A new baseline can change what an unmerged fix is worth.** With the same Blur, and Trim timed from 12 to 10.50, Trim gives Field 20.50 ms and gains nothing. After a baseline it gives 19.25 ms and "+1 scene", though nothing was timed again.
- **A new scene misses all of a fix that has one cost timed only scene by scene, even the time that it adds.** Cull is merged, with Shadows timed in each scene, and AI from 10 to 12 for Other scenes. Add Dock (AI 19, Shadows 10) from before the merged fixes. It counts as on target at 19.00 ms, where Cull's 2 ms would make it 21.00. The form does warn that Dock won't get Cull, under the words "The merged fixes are applied to these times for you".
- **The route then calls such a scene out of reach.** Cache is estimated at 10% off Shadows, timed in each scene, and in Measured. Add Dock (Shadows 21), and it's "Out of reach, even with every fix that's allowed", though Cache just hasn't been tried there.
- **A fix that's timed in each scene still needs an estimate.** A new fix with all three rows pasted in is refused with "Estimate how much each cost will change". The last ticket says that it "needs no other figure from me", and that people made figures up.
- **A card can show a figure that no scene uses.** With Other scenes from 20 to 19, and 25% off in each scene's own row, it says "Shadows −5%". That will be so wherever someone made up Other scenes before the last change.
- **Another tab's baseline overrides the build that a new scene's form has chosen.** With a merged fix that halves Shadows, enter Dock (Shadows 30) as from before the merged fixes, which previews as 15.00 ms. Start a baseline in another tab. The preview changes to 30.00 ms, the question goes, and the save isn't refused.
- **Only a form's save looks for another tab's change.** Delete fix removes a fix that another tab has merged since the form opened, though Undo brings it back. A cell of Scene times overwrites a time that another tab saved during the typing.
