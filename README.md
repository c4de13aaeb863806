# Dashboard Pane Arranger

Nest named panes in rows, columns and tabs, and watch the dashboard collapse on smaller screens. Each pane has a minimum size, a share of spare space and an importance. When space runs short, the least important cramped split folds into tabs.

    stet build
    tmp/main dashboard.json breakpoints.txt

If dashboard.json doesn't exist yet, you start from a sample. Here it is after pressing `[`:

    Name              Min Share Imp  110×36 · 1 folded · scaled to 42%
    Dashboard         row     1   9  ┌ Traffic ────────┬ Latency ────┬ Alerts ─────┐
     Main          column     3   9  │                 │             │             │
      Charts          row     2   9  │      42×14      │    33×14    │             │
       Traffic       36×9     2   9  │    min 36×9     │  min 30×9   │             │
       Latency       30×9     1   7  │                 │             │    31×22    │
      Hosts        folded     1   3  │                 │             │  min 28×12  │
       CPU           26×6     1   3  ├[CPU] Memory  Disk ────────────┤             │
       Memory        26×6     1   2  │             76×9              │             │
       Disk          26×6     1   1  │           min 26×6            │             │
      History        tabs     1   4  │                               ├ On call ────┤
       Logs          40×6     1   4  ├[Logs] Deploys ────────────────┤             │
       Deploys       30×5     1   2  │             76×9              │    31×11    │
     Side          column     1   8  │           min 40×6            │  min 24×5   │
      Alerts        28×12     2   8  │                               │             │
      On call        24×5     1   3  └───────────────────────────────┴─────────────┘

`?` lists all the keys. These are the main ones:

| Keys | What they do |
|-|-|
| `↑` `↓`, `n` `p` | Select a line, or the next or previous pane. Its tab comes to the front |
| `←` `→`, `-` `+`, `g` | Change the preview's width or height, or type a size |
| `1` to `9` | Preview one of your screens. If you have none, `1` to `4` pick common sizes |
| `S` | List your screens. There `a` adds one, Enter renames or resizes it, `x` removes it and Esc closes the list |
| `m` | Require the selected pane, or a group's panes, on the current screen, or release them |
| `o` | Keep the selected row or column open, or release it |
| `[` `]` | Go to the next width at which the layout changes |
| `z` | Switch from a scaled preview to its actual size, where Shift and an arrow pans |
| `a`, `r` `c` `t`, `x` | Add a pane, wrap the selection in a row, a column or tabs, or remove it |
| `J` `K`, `<` `>` | Move it down or up, or out of or into a group |
| Enter | Type its name and numbers |
| `u` `U` | Undo and redo |
| `b`, `s`, `q` | Show the report, save both files, and quit |

In a dialog that you type into, Esc cancels and Alt keys do nothing. A terminal sends Alt and a letter as Esc and that letter, so there an Esc that's followed within about 50 ms by another key counts as an Alt key, and both are ignored. A script that types ahead has to pause after such an Esc. Everywhere else they're two keys.

`s` saves the tree as JSON, and a report like this:

    Breakpoints of "Dashboard" at a height of 36

    111 and up    Nothing is folded.
    98 to 110     Row "Hosts" folds: CPU, Memory, Disk
    71 to 97      Row "Charts" folds: Traffic, Latency
    42 to 70      Row "Dashboard" folds: Main, Side
    1 to 41       Too small. The panes need at least 42×14.

The report replaces only an empty file, or one whose whole first line has that form. Any other text is refused, at the start and on saving.

Sizes are in cells, from 1 to 65,535. Shares and importances go from 0 to 65,535, and a higher importance folds later. Groups nest up to 127 deep. The report takes under a second for 300 panes in groups of three or four, several times that if they're nested more deeply, and about 45 seconds for 1,000. Kept splits that fold anyway can make it take two or three times as long. `s`, `b`, `[` and `]` each wait for it, and so does Ctrl-C.

A preview that's larger than the terminal is scaled down. Each pane has its name, cut short if need be, and its true size, which is left out if it has no room. If there are too many panes and lines of tabs to name, the preview draws those around the selection, and says "Not all panes are shown."

NOTES.md has the finer rules.

## Keeping a split open
`o` keeps a row or a column open. When space runs short it's passed over, and the others fold instead, even one that's more important or that holds it. The splits inside it fold as usual. The outline marks it with `◆`:

    Name                Min Share Imp
    Dashboard        folded     1   9
     Main            column     3   9
      Charts          ◆ row     2   9

If it still doesn't fit when nothing else is left to fold, it folds too, so that you can reach every pane. At that size it counts as released, so the layout is the one that you'd get without its mark, and a split that had folded in its place may open again as the screen shrinks. If several fold anyway, all count as released, as does any other that then folds. They keep their marks, and the outline says `◆ folded`.

In the layout's file, its entry has `"kept_open": true`:

    {"type": "row", "name": "Charts", "share": 2, "kept_open": true, "children": […]}

That's left out for other splits, and `false` means the same. A file is refused if it keeps tabs open, or has `kept_open` on a pane. A version of this program from before `o` refuses a file that has the mark.

## Screens
A layout can have up to nine named screens, and each can require panes. A screen passes if it isn't too small, and all that it requires is in view when no selection brings a tab forward. The top line gives each screen's number and verdict, and the current screen is named above the preview:

    1✓ Wall  2✗ Laptop
    Name              Min Share Imp  Laptop fails
      Dashboard       row     1   9  94×36 · 2 folded · scaled to 49%
       Main        column     3   9  ┌[Traffic] Latency ─────────┬ Alerts ─────────┐
        Charts     folded     2   9  │                           │                 │
    ✓    Traffic     36×9     2   9  │                           │                 │
    ✗    Latency     30×9     1   7  │           57×14           │                 │
        Hosts      folded     1   3  │         min 36×9          │                 │
         CPU         26×6     1   3  │                           │      34×22      │
    ·    Memory      26×6     1   2  │                           │    min 28×12    │

In the outline, `✓` is a pane that the current screen requires and has in view, `✗` one that it requires and hasn't, and `·` any other that isn't in view. Changing the preview's size leaves no screen current, until you press a number.

The report ends with a block for each screen:

    Screen "Laptop" (94×36) fails.
      In view: Traffic 57×14, CPU 57×9, Logs 57×9, Alerts 34×22, On call 34×11
      Behind tabs: Latency (required), Memory, Disk, Deploys
      It would pass at a width of 98.

With 300 panes and nine screens, an edit takes up to a tenth of a second. If all nine fail, the report for `s` or `b` takes up to 2 seconds on four cores, and about twice that on one. With splits kept open, each of those can take twice as long.

In the layout's file, the top entry lists the screens in order, and each pane names the screens that require it:

    {
      "type": "row",
      "screens": [
        {"name": "Wall", "width": 240, "height": 67},
        {"name": "Laptop", "width": 94, "height": 36}
      ],
      "name": "Dashboard",
      "share": 1,
      "children": [
        {"type": "pane", "name": "Traffic", "min_width": 36, "min_height": 9, "share": 2, "importance": 9,
         "required_on": ["Wall", "Laptop"]}
      ]
    }

`screens` and `required_on` are left out when they're empty. A file is refused if it has more than nine screens, two with one name, a bad name or size, screens below the top entry, or a `required_on` that's on a group or names no screen. A version of this program from before screens refuses a file that has any.

## What's proved
**The layout,** as it's worked out for any outline, screen size and selection (`arrange` in src/tiling.stet). These proofs stop before anything is painted, and don't show that the preview paints the layout for the latest selection.
- Panes and borders cover the screen exactly. Each cell belongs to one pane with its top and left borders, or to one line of tabs, apart from the last row and column, which are the outer border.
- Each pane that's showing has at least its minimum size inside its borders.
- When an open split is showing, so is every part of it. Tabs, or a folded split, show a tab for each part, and the part with the selection is in front.
- Every pane is showing, or else it or a group that it's in has a tab in the layout. On a line that's too short, some tabs are painted as a count.
- The selected pane is in the layout, however much has folded, and after any edit, undo or redo.
- The screen is called too small exactly when some pane, with a border round it, wouldn't fit by itself.
- Working it out always ends. That doesn't say how soon.

**Which splits fold** (src/folding.stet), for both width and height. Here a split that's kept open counts as more important than any that isn't, until it folds anyway and so counts as released.
- Nothing folds if everything fits.
- The split that's picked to fold next is a least important one of those that are eligible, as NOTES.md defines that. Its exception, for a one-part split around a kept one, is only tested.
- No split folds if folding all the less important ones would be enough. That holds for height too when others have already had to fold for width.
- No split that's kept open folds if the outline would fit by folding all those that aren't kept.
- If all the splits that are kept open fold, be that one or several, the same splits fold as with no marks at all. If none would fold, no mark is set aside. What happens when only some fold is only tested, beyond the other points here.
- Every fold saves room: with that one open, the outline would need more width or more height. That it's room in a direction that was short is only tested.

These don't promise that a split folds only when it must. A fold can cost a line of tabs, so folding all the others may not fit where folding some would. A split, even a kept one, can then fold though another choice would have spared it. A split can also stay folded after a later fold has left room for it.

**Screens** (src/verdicts.stet, src/document.stet and src/app.stet). These proofs stop before anything is painted, or written as text.
- A screen passes exactly when every pane would fit on it by itself, and each pane that it requires is showing in the layout at its size, with the top of the outline selected. That this selection brings no tab forward is only tested.
- The verdicts that the editor holds are always those of the outline and screens as they are now, whatever is selected or previewed. The preview has the current screen's size.
- A width that's advised is greater than the screen's, and passes. That it's the least, and that none is missed, are only tested.
- An edit of the outline's shape leaves each screen requiring what it did, less the panes that have gone. Changing a name or a number changes no requirement. That an edit never takes one pane for another, and that a new pane is required nowhere, are only tested.
- Adding, changing or removing a screen leaves the other screens as they were, and a screen that's changed keeps its requirements. Requiring or releasing changes only the given panes, on the given screen. That the keys pass the right panes and screen is only tested.
- There are never more than nine screens, or two with one name.

**Saving** (src/main.stet and src/storage.stet). These proofs are about the calls that the program makes, and not about what a disk does with them.
- A save marks the edits as saved only if the layout's file was written from them. "Save and quit" quits only if both files were written. That the text in each file is right and complete, and that no other key marks the edits as saved, are only tested.
- Asking to quit with unsaved edits asks whether to save them, and doesn't quit. That `q` and the answers do what they say is only tested. Ctrl-C, a signal and closing the terminal don't ask.
- Only saving changes a file. That it happens only when you ask is only tested.
- The layout's file is compared, before it's replaced, with what the program last saw there or last tried to save. The report's file is replaced only if it's empty, or its whole first line is one that a report could have. That every earlier report is recognized is only tested. Another program could still write to either between the check and the save.

## What's only tested
- Which of two equally important splits folds, that width is settled before height, which needless folds open again, and which kept splits count as released. Generated outlines are compared with a slow model, across screen sizes.
- That no split folds, kept open or not, if some choice of those that go before it would do, with width settled first. Every choice is tried on generated outlines.
- That a split stays folded as the screen shrinks, for as long as its fold helps and the same kept splits count as released.
- That a split's parts are in order and get their shares, and which tab is in front when none has the selection.
- That the report's text gives exactly the widths where the preview changes, and the right names. It's read back and compared with the preview at every width.
- Painting, with any selection and panned to any place, and scaling.
- That the preview shows the selected pane, whichever key or click selected it, scaled or not. That a scaled preview names every pane and line of tabs, or says that it doesn't.
- That what's saved opens as it was, with its screens, requirements and marks, and that a damaged file is refused.
- That no run of edits, undo, redo and reopening drops or moves a requirement, and that the report's verdicts are the editor's. Generated runs are compared with a model that goes by names.
- That no run of edits, undo, redo and reopening drops a split's mark or moves it to another group, against a model of the same kind.
- Which screen is current, the line of verdicts, the outline's marks, and the text of each screen's block.
- That another program's change is replaced only by a second save, and that no run of edits, failed saves and quitting drops an edit unasked. That a failed save isn't later taken for another program's change. That Ctrl-C and signals print unsaved edits, and that a signal doesn't wait for a long report.
- The keys and dialogs, that Alt keys do nothing where you type, what each edit does, that it loses no pane and leaves something selected, and undo.

The proofs don't rule out a panic. A panic while handling a key undoes that key and says so, and your earlier edits remain. Arithmetic and indexes that aren't proved safe are checked at run time, and so are the ranges of numbers, the rule for names, that no group is empty, and that only a row or a column is kept open.
