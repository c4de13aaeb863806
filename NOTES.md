# Notes

## Rules that must always hold
1. Panes and borders cover the preview exactly, with no gap or overlap.
2. No pane is drawn below its minimum size. In a scaled preview, it's the pane's true size that counts.
3. When space runs short, the least important eligible split folds first, and nothing folds for no gain. One that I keep open is passed over while any other is eligible. If it folds anyway, it counts as released at that size, so where it's the only one that I keep, the layout is exactly as if I hadn't kept it.
4. I can reach every pane, however much has folded. The preview gives up only if a pane wouldn't fit on that screen even by itself.
5. However I select a pane, the preview shows it, scaled or not, unless the screen is too small.
6. A scaled preview draws every pane in view and every line of tabs under its own name, or says that it isn't showing them all. No title is drawn over another.
7. The report lists exactly the widths where the preview changes.
8. A screen passes exactly when it fits and every pane that it requires is in view, whatever I've selected or am previewing. The verdict on show and the report agree, after every edit.
9. No edit, undo, save or reopening drops a requirement of a pane and screen that remain, unless I release it, or moves one to another pane.
10. A split stays kept open through every edit, undo, save and reopening, until I release it, it becomes tabs or it goes. Being kept open never passes to another group.
11. What I save opens again as it was, and quitting never drops my edits unasked. Saving never replaces a file that the program didn't expect, such as text that doesn't begin with a report's first line.

## Other rules
### Folding
- A split is as important as its most important pane, so it never folds before one inside it that would help. It can't be given an importance of its own.
- A split is eligible if it's cramped, and folding it saves room in the direction that's short: rows for width, and columns for height. A row also folds for height if that saves a line of tabs. A split is cramped if it doesn't fit in what its neighbors leave it.
- Of two equally important splits, the inner one folds first, or else the one lower in the outline.
- Width is settled before height. So a row that folds for width may cost a kept column a line and make it fold, even if folding another row would have spared it.
- A less important split that folded first stays folded, even if a later fold leaves room for it. It opens again only if its fold no longer saves any room in the direction that it folded for, or if a kept split comes to count as released.
- Kept splits are tried after all the others, and among themselves in the usual order. If several fold anyway, all count as released, as does any other that then folds.
- A split with one part, around one that's kept, folds only to save a line of tabs.

### The layout and its preview
- Neighbors share one border, which is one cell thick.
- Each part of a split gets its minimum and then its share of what's spare, to within a cell. If all the shares are 0, they count as equal.
- Tabs are drawn on a pane's top border. Above a row or a column they take a line of their own. Tabs that are directly inside tabs join the same line.
- The tab in front is the one with the selection, or else the most important, or else the first. Keeping a split open changes no importance, so a kept split can be behind a tab.
- In a scaled preview, a name that's cut short keeps at least its first letter, and borders move to make room for that. If some panes are left out, the selected name is given in full. A terminal with no room for even one pane shows none.
- At actual size, the preview stays where it's panned until the selection changes or the outline is clicked.

### Editing
- A group is never empty: removing or moving its last part removes it too. The last pane can't be removed.
- Names can't be blank or have control characters, and spaces around a typed one are dropped. Those of panes and groups needn't be unique. Screens' names must differ, if only by a capital letter.
- Keeping a split open, releasing it, and changing screens or requirements are all edits. A new group isn't kept open, and a kept row that becomes a column stays kept.
- In a dialog that's typed into, Esc twice at once is two keys and not Alt-Esc. It cancels the dialog, and closes the list of screens too. Outside those dialogs, Esc and a quick key are always two keys.

### Screens
- Screens are in the order added, and a layout opens on the first. A number that has no screen and picks no common size says so.
- The screen last chosen, added or edited is current, until the preview's size changes otherwise or the screen goes. A key that leaves the size as it was doesn't end that. When the current screen goes, the preview keeps its size.
- Undo and redo never take the preview to another screen. The current screen stays current, at whatever size it then has, and one that comes back isn't current until it's chosen.
- A requirement belongs to a pane, and never to a group or a name. It goes with the pane or the screen, and returns on undo. A new pane is required nowhere, even in a group whose panes all are.
- On a screen that's too small, no pane is in view. Requirements never change folding, or which tab is in front.
- Every screen's number and verdict stay on show on a terminal of 80×24, even while a dialog is open.
- The width that a failing screen is told is the least greater one that passes. A still wider screen may fail again.

### Saving and quitting
- The report's breakpoints are for the preview's height when it's saved, and each screen's block is for that screen's own size. The preview's size isn't saved.
- If something else has changed or removed the layout's file, a save is refused once, and the next replaces it.
- After a save of the layout fails, quitting asks until one succeeds, even if the edits were undone.
- A report's first line is `Breakpoints of "NAME" at a height of N`, with a name and a height that the program could have written, and it may end in CR LF. A pipe or a device is refused as the report's file, apart from /dev/null.
- Ctrl-C or a signal saves nothing. It prints the layout on standard output if that has unsaved edits. A signal during a save can leave the new layout with the old report.
- Closing the terminal loses unsaved edits. There's no recovery file, since the program touches only the two files that it's given.
