# Dashboard Pane Arranger

Nest named panes in rows, columns and tabs, and watch the dashboard collapse on smaller screens. Each pane has a minimum size, a share of spare space and an importance. When space runs short, the least important cramped split folds into tabs.

    stet build
    tmp/main dashboard.json breakpoints.txt

If dashboard.json doesn't exist yet, you start from a sample. Here it is after pressing `[`:

    Name              Min Share Imp  110×36 · 1 folded · scaled to 42%
    Dashboard         row     1   9  ┌ Traffic ────────┬ Latency ────┬ Alerts ─────┐
     Main          column     3   9  │                 │             │             │
      Charts          row     2   9  │      42×14      │    33×14    │             │
       Traffic       36×9     2   9  │    min 36×9     │  min 30×9   │             │
       Latency       30×9     1   7  │                 │             │    31×22    │
      Hosts        folded     1   3  │                 │             │  min 28×12  │
       CPU           26×6     1   3  ├[CPU] Memory  Disk ────────────┤             │
       Memory        26×6     1   2  │             76×9              │             │
       Disk          26×6     1   1  │           min 26×6            │             │
      History        tabs     1   4  │                               ├ On call ────┤
       Logs          40×6     1   4  ├[Logs] Deploys ────────────────┤             │
       Deploys       30×5     1   2  │             76×9              │    31×11    │
     Side          column     1   8  │           min 40×6            │  min 24×5   │
      Alerts        28×12     2   8  │                               │             │
      On call        24×5     1   3  └───────────────────────────────┴─────────────┘

`?` lists all the keys. These are the main ones:

| Keys | What they do |
|-|-|
| `↑` `↓`, `n` `p` | Select a line, or the next or previous pane. Its tab comes to the front |
| `←` `→`, `-` `+`, `1` to `4`, `g` | Change the preview's width or height, pick a size, or type one |
| `[` `]` | Go to the next width at which the layout changes |
| `z` | Switch from a scaled preview to its actual size, where Shift and an arrow pans |
| `a`, `r` `c` `t`, `x` | Add a pane, wrap the selection in a row, a column or tabs, or remove it |
| `J` `K`, `<` `>` | Move it down or up, or out of or into a group |
| Enter | Type its name and numbers |
| `u` `U` | Undo and redo |
| `b`, `s`, `q` | Show the report, save both files, and quit |

`s` saves the tree as JSON, and a report like this:

    Breakpoints of "Dashboard" at a height of 36

    111 and up    Nothing is folded.
    98 to 110     Row "Hosts" folds: CPU, Memory, Disk
    71 to 97      Row "Charts" folds: Traffic, Latency
    42 to 70      Row "Dashboard" folds: Main, Side
    1 to 41       Too small. The panes need at least 42×14.

Sizes are in cells, from 1 to 65,535. Shares and importances go from 0 to 65,535, and a higher importance folds later. Groups nest up to 127 deep. A preview that's larger than the terminal is scaled down, and each pane is labeled with its true size. The report takes under a second for 300 panes, and about 45 seconds for 1,000.

NOTES.md has the finer rules.

## What's proved
These hold for the layout that's worked out for any outline and screen size (`arrange` in src/tiling.stet):
- Panes and borders cover the screen exactly. Each cell belongs to one pane with its top and left borders, or to one line of tabs, apart from the last row and column, which are the outer border.
- Each pane that's showing has at least its minimum size inside its borders.
- The selected pane is showing, however much has folded. This relies on no group having that pane's id, which is only tested.
- The screen is called too small exactly when some pane, with a border round it, wouldn't fit by itself.

## What's only tested
- Which splits fold: the least important eligible one first, and none that has room or gains nothing. This is checked on generated outlines, against a separate measure.
- That spare space follows the shares, and that the tabs on show lead to every pane.
- That the report matches the preview at every width.
- Painting and scaling, the keys, edits and undo, and saving and opening.

It isn't proved that working out a layout always finishes. Arithmetic and indexes that aren't proved safe are checked at run time.
