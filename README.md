# Dashboard Pane Arranger

This is a terminal program for making one dashboard layout work on both a wall display and a small laptop. You nest named panes in rows, columns and tabs. Each pane has a minimum size inside its borders, a share of any spare space, and an importance.

Rows and columns are called splits. When space runs short, the least important cramped split folds into tabs, and a preview shows the result at any size. The program saves the layout as JSON, along with a report of the widths where it changes.

## An example
Build the program, and give it the names of the layout's file and the report's:

    stet build
    tmp/main dashboard.json breakpoints.txt

Since dashboard.json doesn't exist yet, you start from a sample. To find out whether its two charts are in view on a laptop:

1. Press `S` to list your screens, and `a` to add one.
2. Type `Laptop` and press Tab. Press Ctrl-U to clear the size, type `94x36` and press Enter.
3. Press Esc to close the list.
4. Press `j` twice to select Charts, and `m` to require its panes on this screen.

A terminal of 80×24 now shows this, above a line of hints:

    1✗ Laptop
    Name              Min Share Imp  Laptop fails
      Dashboard       row     1   9  94×36 · 2 folded · scaled to 49%
       Main        column     3   9  ┌[Traffic] Latency ─────────┬ Alerts ─────────┐
        Charts     folded     2   9  │                           │                 │
    ✓    Traffic     36×9     2   9  │                           │                 │
    ✗    Latency     30×9     1   7  │           57×14           │                 │
        Hosts      folded     1   3  │         min 36×9          │                 │
         CPU         26×6     1   3  │                           │      34×22      │
    ·    Memory      26×6     1   2  │                           │    min 28×12    │
    ·    Disk        26×6     1   1  ├[CPU] Memory  Disk ────────┤                 │
        History      tabs     1   4  │                           │                 │
         Logs        40×6     1   4  │           57×9            │                 │
    ·    Deploys     30×5     1   2  │         min 26×6          │                 │
       Side        column     1   8  │                           ├ On call ────────┤
        Alerts      28×12     2   8  ├[Logs] Deploys ────────────┤                 │
        On call      24×5     1   3  │                           │      34×11      │
                                     │           57×9            │    min 24×5     │
                                     │         min 40×6          │                 │
                                     │                           │                 │
                                     └───────────────────────────┴─────────────────┘

The laptop fails, because Charts has folded and Latency is behind a tab. Press `s` to save, and `q` to quit. Then breakpoints.txt holds this report:

    Breakpoints of "Dashboard" at a height of 36

    111 and up    Nothing is folded.
    98 to 110     Row "Hosts" folds: CPU, Memory, Disk
    71 to 97      Row "Charts" folds: Traffic, Latency
    42 to 70      Row "Dashboard" folds: Main, Side
    1 to 41       Too small. The panes need at least 42×14.

    Screen "Laptop" (94×36) fails.
      In view: Traffic 57×14, CPU 57×9, Logs 57×9, Alerts 34×22, On call 34×11
      Behind tabs: Latency (required), Memory, Disk, Deploys
      It would pass at a width of 98.

## Using it
`?` lists all the keys, and NOTES.md has the finer rules. These are the main keys:

| Keys | What they do |
|-|-|
| `↑` `↓`, `n` `p` | Select a line, or the next or previous pane. Its tab comes to the front |
| `←` `→`, `-` `+`, `g` | Change the preview's width or height, or type a size |
| `[` `]` | Go to the next width at which the layout changes |
| `z` | Switch from a scaled preview to its actual size, where Shift and an arrow pans |
| `a`, `r` `c` `t`, `x` | Add a pane, wrap the selection in a row, a column or tabs, or remove it |
| `J` `K`, `<` `>` | Move it down or up, or out of or into a group |
| Enter | Type its name and numbers. Esc cancels, and Alt keys do nothing there |
| `o` | Keep the selected row or column open, or release it |
| `S` | List your screens. There `a` adds one, Enter renames or resizes it, and `x` removes it |
| `1` to `9` | Preview one of your screens. If you have none, `1` to `4` pick common sizes |
| `m` | Require the selected pane, or a group's panes, on the current screen, or release them |
| `u` `U` | Undo and redo |
| `b`, `s`, `q` | Show the report, save both files, and quit |

**The preview** is scaled down if it's larger than the terminal. Each pane has its name, cut short if need be, and its true size if there's room for that. If there are too many panes and lines of tabs to name, the preview draws those around the selection, and says "Not all panes are shown."

**A screen** passes if it isn't too small, and every pane that it requires is in view. A pane is in view if it's drawn at that size when no selection brings a tab forward. The top line gives each screen's number and verdict, and the current screen is named above the preview. In the outline, `✓` marks a pane that this screen requires and has in view, `✗` one that it requires and hasn't, and `·` any other that isn't in view.

**A split that's kept open** has a `◆` in the outline. The others fold in its place, even one that's more important or that holds it, and the splits inside it fold as usual. In the example, `o` on Charts makes the laptop pass, because Dashboard folds instead.

If a kept split still doesn't fit when nothing else is left to fold, it folds too, and the outline says `◆ folded`. At that size you get the layout that releasing it would give, so a split that had folded in its place may open again as the screen shrinks.

## The files
The layout's file is JSON that you can also write by hand:

    {
      "type": "row",
      "screens": [{"name": "Laptop", "width": 94, "height": 36}],
      "name": "Charts",
      "share": 1,
      "kept_open": true,
      "children": [
        {"type": "pane", "name": "Traffic", "min_width": 36, "min_height": 9, "share": 2, "importance": 9,
         "required_on": ["Laptop"]}
      ]
    }

An entry's `type` is `pane`, `row`, `column` or `tabs`. Only the top entry can have `screens`, only a pane can have `required_on`, which names screens from that list, and only a row or a column can be `kept_open`. Those three fields are left out when they're empty or false. A file is refused if it breaks these rules or the limits below, or has a bad name, two screens with one name or a field that isn't known.

The report replaces only an empty file, or one whose whole first line is a report's. Any other text is refused, both at the start and on saving.

## Limits and times
- Sizes are in cells, from 1 to 65,535. Shares and importances go from 0 to 65,535, and a higher importance folds later.
- A layout can have up to nine screens.
- Groups nest up to 127 deep, but on a terminal of 80 columns, names are indented out of sight beyond about 12 levels.
- Some damaged files are refused with `*` in place of the field that's wrong, as in `"*": there's no screen named Z`. That also happens for an unknown field, most misplaced ones, and a repeated or tenth screen.
- A terminal sends Alt and a letter as Esc and that letter. So in a dialog that you type into, an Esc that's followed within about 50 ms by another key counts as an Alt key, and both are ignored. A script that types ahead has to pause after such an Esc.
- A file is checked before it's replaced, but another program could still write to it between the check and the save.

The program is meant for up to a few hundred panes, a few groups deep. The report's time grows with the cube of the number of panes, and depends a great deal on their shape. These are the times for a save on four cores, with rows and columns by turns. A range covers different machines and runs.

| Shape | No screens | Nine failing screens | Those, and about half the splits kept open |
|-|-|-|-|
| 300 panes in groups of up to four | 0.3 s | 0.7 s | 2.5 s |
| 300 panes, halved again and again | 2 s | 6 to 15 s | 27 to 50 s |

Other shapes are slower still. With no screens, 300 panes take 6 seconds if they're halved in rows alone, and 8 if they're in fours and each has a row of its own. A thousand take 9 seconds in fours, and about 90 if they're halved.

`s` and `b` wait for the whole report, and `[` and `]` for its list of widths. Ctrl-C waits until they've finished, though a signal doesn't. With nine screens, an edit takes under a tenth of a second for the first shape in the table, and up to half a second for the second.

## What's proved
The proofs cover what the program works out, and which calls it makes to save. They stop before anything is painted or turned into text.

**The layout,** for any outline, size and selection:
- Panes and borders cover the screen exactly, with no gap or overlap.
- Each pane that's showing has at least its minimum size.
- Every pane is showing, or else it or a group that it's in has a tab. A selected pane is showing.
- A screen is too small exactly when some pane, with its border, wouldn't fit by itself.
- Working out the layout always ends.

**Folding,** where a kept split counts as more important than any that isn't, until it's released:
- Nothing folds if everything fits, and every fold saves width or height.
- The next split to fold is a least important one of those that are eligible.
- No split folds if folding all the less important ones would be enough.
- If all the kept splits fold, the same splits fold as if none were kept.

This doesn't mean that a split folds only when it must. A fold can cost a line of tabs, so a split, even a kept one, can fold where another choice would have spared it.

**Screens:**
- A screen passes exactly when it isn't too small, and the panes that it requires are showing with the top of the outline selected.
- The editor's verdicts are always those of the current outline and screens.
- A width is advised only if it's greater than the screen's, and passes.
- An edit of the outline leaves each screen requiring what it did, less the panes that have gone. A change to one screen leaves the others alone.
- There are never more than nine screens, or two with one name.

**Saving:**
- Only saving changes a file. It first checks that the layout's file is as the program last saw it or tried to save it, and that the report's is empty or begins as a report does.
- A save counts the edits as saved only if it wrote them, and "save and quit" quits only if both files were written.
- Asking to quit with unsaved edits asks whether to save them. Ctrl-C, a signal and closing the terminal don't ask.

## What's only tested
- **The finer rules of folding** are compared with a slow model, on generated outlines. They include ties, settling width before height, the exception for a one-part split, which folds open again, and which kept splits count as released.
- **The rest of the layout** is tested on generated outlines too: the order of a split's parts, their shares, and which tab is in front when none has the selection.
- **The report** is read back and compared with the preview at every width. That an advised width is the least, and that none is missed, is tested by trying them all.
- **Painting, scaling and panning** are tested, including that the preview shows the selection, and says when it leaves panes out.
- **The keys, dialogs, edits and undo** are tested, including that each key acts on the right panes and screen. Generated runs of edits are compared with a model, to check that no requirement or kept split is dropped or passed to another.
- **The files** are tested to open as they were saved, and to be refused if they're damaged. So are failed saves, changes by other programs, Ctrl-C and signals, and that only a save that you ask for writes a file or counts edits as saved.

The proofs don't rule out a panic. Arithmetic, indexes and the rules for names, numbers and groups are checked as the program runs, where they aren't proved. A panic while handling a key undoes that key and says so, and your earlier edits remain.
