# Dashboard Pane Arranger

Nest named panes in rows, columns and tabs, and watch the dashboard collapse on smaller screens. Each pane has a minimum size, a share of spare space and an importance. When space runs short, the least important cramped split folds into tabs.

    stet build
    tmp/main dashboard.json breakpoints.txt

If dashboard.json doesn't exist yet, you start from a sample. Here it is after pressing `[`:

    Name              Min Share Imp  110×36 · 1 folded · scaled to 42%
    Dashboard         row     1   9  ┌ Traffic ────────┬ Latency ────┬ Alerts ─────┐
     Main          column     3   9  │                 │             │             │
      Charts          row     2   9  │      42×14      │    33×14    │             │
       Traffic       36×9     2   9  │    min 36×9     │  min 30×9   │             │
       Latency       30×9     1   7  │                 │             │    31×22    │
      Hosts        folded     1   3  │                 │             │  min 28×12  │
       CPU           26×6     1   3  ├[CPU] Memory  Disk ────────────┤             │
       Memory        26×6     1   2  │             76×9              │             │
       Disk          26×6     1   1  │           min 26×6            │             │
      History        tabs     1   4  │                               ├ On call ────┤
       Logs          40×6     1   4  ├[Logs] Deploys ────────────────┤             │
       Deploys       30×5     1   2  │             76×9              │    31×11    │
     Side          column     1   8  │           min 40×6            │  min 24×5   │
      Alerts        28×12     2   8  │                               │             │
      On call        24×5     1   3  └───────────────────────────────┴─────────────┘

`?` lists all the keys. These are the main ones:

| Keys | What they do |
|-|-|
| `↑` `↓`, `n` `p` | Select a line, or the next or previous pane. Its tab comes to the front |
| `←` `→`, `-` `+`, `1` to `4`, `g` | Change the preview's width or height, pick a size, or type one |
| `[` `]` | Go to the next width at which the layout changes |
| `z` | Switch from a scaled preview to its actual size, where Shift and an arrow pans |
| `a`, `r` `c` `t`, `x` | Add a pane, wrap the selection in a row, a column or tabs, or remove it |
| `J` `K`, `<` `>` | Move it down or up, or out of or into a group |
| Enter | Type its name and numbers |
| `u` `U` | Undo and redo |
| `b`, `s`, `q` | Show the report, save both files, and quit |

`s` saves the tree as JSON, and a report like this:

    Breakpoints of "Dashboard" at a height of 36

    111 and up    Nothing is folded.
    98 to 110     Row "Hosts" folds: CPU, Memory, Disk
    71 to 97      Row "Charts" folds: Traffic, Latency
    42 to 70      Row "Dashboard" folds: Main, Side
    1 to 41       Too small. The panes need at least 42×14.

Sizes are in cells, from 1 to 65,535. Shares and importances go from 0 to 65,535, and a higher importance folds later. Groups nest up to 127 deep. A preview that's larger than the terminal is scaled down, and each pane is labeled with its true size. The report takes under a second for 300 panes, and about 45 seconds for 1,000. `s`, `b`, `[` and `]` each wait for it.

NOTES.md has the finer rules.

## What's proved
**The layout,** as it's worked out for any outline, screen size and selection (`arrange` in src/tiling.stet). These proofs stop at the list of tiles, before anything is painted.
- Panes and borders cover the screen exactly. Each cell belongs to one pane with its top and left borders, or to one line of tabs, apart from the last row and column, which are the outer border.
- Each pane that's showing has at least its minimum size inside its borders.
- When an open split is showing, so is every part of it. Tabs, or a folded split, show a tab for each part, and the part with the selection is in front.
- Every pane is showing, or else it or a group that it's in has a tab in the layout. On a line that's too short, some tabs are painted as a count.
- The selected pane is showing, however much has folded. That needs unique ids, which the editor is proved to keep from opening a file through every edit, undo and redo.
- The screen is called too small exactly when some pane, with a border round it, wouldn't fit by itself.
- Working it out always ends. That doesn't say how soon.

**Which splits fold** (src/folding.stet), for both width and height.
- Nothing folds if everything fits.
- The split that's picked to fold next is a least important one of those that are eligible, as NOTES.md defines that.
- No split folds if folding all the less important ones would be enough. That holds for height too when others have already had to fold for width.
- Every fold that's kept saves room: with that one open, the outline would need more width or more height. That it's room in a direction that was short is only tested.

**Saving** (src/main.stet and src/storage.stet). These proofs are about the calls that the program makes, and not about what a disk does with them.
- A save marks the edits as saved only if writing that outline succeeded. "Save and quit" quits only if both files were written. That no other key marks them as saved, and that the report written is the right one, are only tested.
- Asking to quit with unsaved edits opens the question, and doesn't quit. That `q` and the answers are wired to the right requests is only tested.
- Only saving changes a file. The layout is written by a call that first compares the file with what the program last saw there, or last tried to save. The report is written only after its file was found to be missing, empty or to start as a report does. Another program could still write between the check and the save.

## What's only tested
- Which of two equally important splits folds, that width is settled before height, and which needless folds open again. Generated outlines are compared with a slow model, across screen sizes.
- That a split stays folded as the screen shrinks, for as long as its fold helps.
- That a split's parts are in order and get their shares, and which tab is in front when none has the selection.
- That the report's text gives exactly the widths where the preview changes, and the right names. It's read back and compared with the preview at every width.
- Painting, with any selection and panned to any place, and scaling.
- That what's saved opens as it was.
- That another program's change is replaced only by a second save, and that no run of edits, failed saves and quitting drops an edit unasked. That a failed save isn't later taken for another program's change. That Ctrl-C and signals print unsaved edits, and that a signal doesn't wait for a long report.
- The keys and dialogs, what each edit does, that it loses no pane and leaves something selected, and undo.

The proofs don't rule out a panic. Arithmetic and indexes that aren't proved safe are checked at run time, and so are the ranges of numbers, the rule for names, and that no group is empty.
