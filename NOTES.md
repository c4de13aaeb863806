# Notes

## Open questions about the spec
There are none.

## Decided by the owner
- **How important is a split?** The spec gives an importance to each pane, and then folds "the least important split". Here a split is as important as its most important pane, so a split never folds before one inside it that would help. It can't be given an importance of its own.
- **Which splits are "eligible"?** Here, those that are cramped, and whose folding saves room in the direction that's short: rows for width, and columns for height. A row also folds for height if that saves a line of tabs. A split is cramped if it doesn't fit in what its neighbors leave it.
- **Does a minimum size include the border?** Here it doesn't: it's the room inside.
- **Should a less important split open again once a more important fold has left room for it?** Here it doesn't, since the more important split would then seem to have folded first. Opening it would show more panes.
- **Does "no pane is drawn below its minimum size" allow a scaled preview?** Here it does. A screen that's larger than the terminal starts scaled down, with each pane labeled with its true size if there's room, and `z` shows it cell for cell. A size that has no room is left out.
- **Should closing the terminal keep unsaved edits?** Here they're lost, since they're printed to a terminal that has gone. Keeping them would take a recovery file, and the program may touch only the two files that it's given.
- **How large and deep can a dashboard be?** Here it's taken to have up to a few hundred panes, a few groups deep. The report's time grows with the cube of the number of panes. Names are indented out of sight beyond about 12 levels on a terminal of 80 columns.
- **Does undoing or redoing a change to a screen make that screen current?** Here it doesn't, so that undo never takes the preview to another screen. The current screen stays current, at whatever size it then has. One that comes back isn't current until it's chosen.
- **What should happen when a split that's kept open can't fit, whatever else folds?** It folds after all, as a last resort, and keeps its mark. In the sample, a kept Charts folds below a width of 69.
- **Should the splits that folded in its place then open again?** Yes. The layout is the one that releasing it would give. If several fold anyway, all count as released, as does any other that then folds. So a split may open again as the screen shrinks.
- **May a row that folds for width cost a kept column a line, and so make it fold?** Yes, even if folding another row would have spared it.
- **May Ctrl-C wait for a long report?** Yes.

## Rules that must always hold
1. Panes and borders cover the preview exactly, with no gap or overlap.
2. No pane is drawn below its minimum size.
3. When space runs short, the least important eligible split folds first, and nothing folds for no gain. One that I keep open is passed over while any other is eligible, unless it folds anyway at that size, and so counts as released.
4. I can reach every pane, however much has folded. The preview gives up only if a pane wouldn't fit on that screen even by itself.
5. The report lists exactly the widths where the preview changes.
6. What I save opens again as it was. Quitting never drops my edits unasked, and saving never replaces a file that the program didn't expect.
7. A screen passes exactly when it fits and every pane that it requires is in view, whatever I've selected or am previewing. The verdict on show and the report agree, after every edit.
8. No edit, undo, save or reopening drops a requirement of a pane and screen that remain, unless I release it, or moves one to another pane.
9. A split keeps its mark through every edit, undo, save and reopening, until I release it, it becomes tabs or it goes. The mark never passes to another group.
10. With nothing kept open, every layout folds, is judged and saves both files exactly as it did before splits could be kept open.
11. However I select a pane, the preview shows it, scaled or not, unless the screen is too small.
12. Saving the report never replaces text that doesn't begin with a report's first line.
13. A scaled preview draws every pane in view and every line of tabs under its own name, or says that it isn't showing them all. No title is drawn over another.
14. Where a split is the only one that I keep open, and it folds, the layout is exactly as if I hadn't kept it.

## Other rules
- Of two equally important splits, the inner one folds first, or else the one lower in the outline.
- Width is settled before height.
- A less important split that folded first stays folded, even if the next fold would have been enough alone. It opens again only if its fold no longer saves any room in the direction that it folded for, or if a kept split comes to count as released.
- To find which kept splits fold anyway, they're tried after all the others, and among themselves in the usual order. The mark changes no importance, and doesn't choose the tab in front, so a split that's kept open can be behind a tab.
- A split with one part, around one that's kept, folds only to save a line of tabs.
- Keeping and releasing are edits. A new group isn't kept open. A row that becomes a column stays kept, and a group that becomes tabs loses the mark.
- Neighbors share one border, which is one cell thick.
- Tabs are drawn on a pane's top border. Above a row or a column they take a line of their own. Tabs that are directly inside tabs join the same line.
- The tab in front is the one with the selection, or else the most important, or else the first.
- In a scaled preview, a name that's cut short keeps at least its first letter, and borders move to make room for that. If there's too little room, it draws the part around the selection, with the selected name in full. A terminal with no room for even one pane shows none.
- At actual size, the preview stays where it's panned until the selection changes or the outline is clicked.
- Each part of a split gets its minimum and then its share of what's spare, to within a cell. If all the shares are 0, they count as equal.
- A group is never empty: removing or moving its last part removes it too. The last pane can't be removed.
- Names can't be blank or have control characters, and spaces around a typed one are dropped. Those of panes and groups needn't be unique. Screens' names must differ, if only by a capital letter.
- In a dialog that's typed into, Esc twice at once is two keys and not Alt-Esc. It cancels the dialog, and closes the list of screens too.
- A layout has up to nine screens, in the order added, and opens on the first. Changes to screens and requirements are edits.
- The screen last chosen, added or edited is current, until the preview's size changes otherwise or the screen goes. A key that leaves the size as it was doesn't end that. When the current screen goes, the preview keeps its size.
- With no screens, `1` to `4` pick fixed sizes. Any other number with no screen says so.
- A requirement belongs to a pane, and never to a group or a name. It goes with the pane or the screen, and returns on undo. A new pane is required nowhere, even in a group whose panes all are.
- A pane is in view on a screen if it's drawn at that size when no selection brings a tab forward. On a screen that's too small, none is. Requirements never change folding, or which tab is in front.
- Every screen's number and verdict stay on show on a terminal of 80×24, even while a dialog is open.
- The report's breakpoints are for the preview's height when it's saved, and each screen's block is for that screen's own size. The preview's size isn't saved.
- The width that a failing screen is told is the least greater one that passes. A still wider screen may fail again.
- A layout with no screens is saved with no mention of them, in either file.
- If something else has changed the layout's file, a save is refused once, and the next replaces it.
- After a save of the layout fails, quitting asks until one succeeds, even if the edits were undone.
- A file is replaced by the report only if it's empty, or its whole first line is `Breakpoints of "NAME" at a height of N`, with a name and a height that the program could have written. The line may end in CR LF. Pipes and devices are refused, apart from /dev/null.
- Ctrl-C or a signal saves nothing. It prints the layout on standard output if that has unsaved edits. A signal during a save can leave the new layout with the old report.
