# Reviews
Of the bugs below, only 3 and 4 are still open. NOTES.md has the owner's answers to the questions.

## 2027-01-07, of 79734e8
I found four bugs. The first is a panic in everyday use, and the last two are minor.

### What I tried
All of it was with the built program, on a terminal of 80×24 unless a size is named.
- **Folding and the report:** 1,500 random layouts with marks, one-part groups, ties and nine screens each. The breakpoints, verdicts, panes in view and advised widths all matched a port of the rules that tries every width. Each file was saved as it was read.
- **Keys:** about 200 runs of 700 random keys, with odd names, most with clicks, and most with the terminal resized from 1×1 to 200×60. Each was saved, reopened and saved again. They found bug 1, and no other panic.
- **Files:** links, swapped or equal names, missing folders, pipes, and files that were cut short, doubled or otherwise damaged. Also a file that's changed or removed while open, and two copies of the program on one file.
- **Limits and stopping:** 127 and 128 levels, sizes of 65,535, nine long screen names, 300 panes in several shapes, pasting, Ctrl-C, Ctrl-Z and signals. SIGTERM, SIGINT, SIGHUP and SIGQUIT print unsaved edits. SIGUSR1 and SIGALRM don't.

### Bugs, worst first
**1. At actual size, moving to a hidden pane with `↓`, `↑` or a click panics.**
- **Input:** start from the sample, press `z`, and then `↓` eleven times, to go from Logs to Deploys. Or press `[`, `z` and `↓` seven times, to go from CPU to Memory in the folded Hosts. `↑` from Side does it too, as does a click on Deploys.
- **Right answer:** the pane is selected and its tab comes to the front. README.md says so of `↑` and `↓`, and SPEC.md says that folded panes remain reachable. `j` and `n` do that at actual size, and so does `↓` in the scaled preview.
- **What it did:** it showed "A bug stopped the last change. Details are shown when you quit." The selection stayed on Logs, and every further `↓` failed too, so the arrows can't get past that line. An `x` typed next removed Logs. On quitting it printed `Panic at src/view.stet:130 "the selection is in front"`.

**2. A file that isn't a report is replaced without warning, if it begins with "Breakpoints of".**
- **Input:** `echo 'Breakpoints of the old site, measured by hand: 600, 900' > breakpoints.txt`, then `tmp/main dashboard.json breakpoints.txt`, and `s`.
- **Right answer:** it's refused, as any other text is. NOTES.md says that a file is replaced by the report only if it's empty or is a report, and no report has such a first line.
- **What it did:** it said "Saved the layout, and the report", and the text was gone.

**3. Some damaged files are refused with `*` in place of the field that's wrong.** The right answer names the field, as `"children[0].min_width": must be 1 to 65535` does. These are all cases that README.md lists as refused:

| Input | What it printed after "isn't a layout:" |
|-|-|
| `screens` on a pane below the top | `"*": can only be in the top entry` |
| Two screens with one name | `"*": Another screen has that name.` |
| `"required_on": ["Z"]`, with no screen Z | `"*": there's no screen named Z` |
| `kept_open` on a pane | `"children[0].*": isn't known to this version of the program, so a newer one may have saved it` |
| `required_on` on the top group | The same, with `"*"` as the place |

**4. With 300 panes, the report can take several times as long as README.md says.**
- **Input:** halve 300 panes again and again, in rows and columns by turns, with a row at the top. That's nine levels. Pane `n`, from 1, has a minimum of `10 + 7n % 51` by 5 and an importance of `11n % 50`. Press `s`. Then add nine screens, from 80×24 to 160×32 in even steps, that each require every pane.
- **Right answer:** README.md says under a second for 300 panes, or up to 2 seconds on four cores if nine screens fail, and a tenth of a second for an edit. It doesn't name a shape.
- **What it did,** on four cores: 1.7 seconds, or 5.5 with the screens, and 0.17 for an edit. With rows alone it took 4.5 and 11 seconds. 300 random panes in groups of four, each pane in a row of its own, took 8 and 24. Plain groups of three or four were as fast as README.md says.

### For the owner to decide
NOTES.md describes each of these, so I don't count them as bugs.
- **Should a kept column fold when folding another row would have spared it?** Take a row of two rows, Left and Right. Left holds a kept column of A and B, and then C, all with an importance of 1. Right holds D and E, with an importance of 5. Each pane's minimum is 20×5. At 84×13, Left folds for width, and its line of tabs makes the kept column fold, while Right stays open. With Right as tabs instead, everything else fits open, and four panes are in view and not three. The ticket says that the others fold instead, "even one that's more important". README.md says that a kept split folds only "when nothing else is left to fold", and `?` calls that a last resort.
- **Should keeping a split open ever hide panes for nothing?** In the sample at 81×36, `o` on Hosts leaves Hosts folded, and folds Dashboard too, so Alerts and On call go out of view. This is NOTES.md's second open question, and I saw it happen as described.

## 2027-01-07, a second review, of b9f98e3
I looked where the first review didn't, and found three more bugs. None panics or damages a file. No code has changed since that review, so its four bugs are still open. I saw its panic again, and that's still the worst.

### What I tried
It was with the built program, on a terminal of 80×24 or wider, unless a port is named.
- **What's painted:** the scaled preview with 20 to 90 panes, panning, lines of tabs that don't fit, five-digit numbers, and Chinese, Persian, emoji and combining names. Also scrolling a long outline and a long report, and the verdicts behind the help, the report and a list of nine screens.
- **The ticket's "exactly as today":** 782 runs of random edits with nothing kept open saved the same two files, byte for byte, as a build of f80db3e. The builds from before marks and before screens each refuse a file that has them.
- **Typing ahead:** 142 runs of random edits and dialogs saved the same files whether the keys came one by one or all at once. I also tried Alt keys, Tab, Home, End, the page keys and the wheel.
- **Whether `o` can fold the split that it keeps:** it never did, in about 400,000 layouts and sizes on a port of the rules. The port had the same panes in view as the program on 2,700 screens.
- **Files:** a byte-order mark, UTF-16, Latin-1, repeated fields, `20.0`, `null`, 100,000 levels, and a name that isn't UTF-8. Also a report that links to the layout, redirected input and output, and a save that hits a limit on file size. That said so, and left the old file whole.

### Bugs, worst first
**5. The scaled preview drops panes without saying so, and garbles the names of others.**
- **Input:** a column of 22 panes, named Pane 1, P2, Pane 3, P4 and so on, each with a minimum of 20×2. On a terminal of 80×24, press `4` for 320×90, and `n` to select Pane 1.
- **Right answer:** nothing is folded and all 22 are in view, so each is drawn under its own name, or else the preview says that it has left some out. With 21 panes it draws them all. README.md says that each pane of a scaled preview is labeled.
- **What it did:** it drew 13 titles, under "0 folded", and left nine rows of the terminal blank. Nine panes weren't shown, including the selected one. Six of the titles were names that no pane has. `z` draws the panes rightly. The preview began:

      320×90 · 0 folded · scaled to 14%
      ┌ P2 e 1 ─────────────────────────────────────┐
      ├ P4 e 3 ─────────────────────────────────────┤
      ├ P6 e 5 ─────────────────────────────────────┤
      ├ Pane 7 ─────────────────────────────────────┤
      ├ Pane 9 ─────────────────────────────────────┤

**6. An Alt key in a text field throws away what was typed, and edits the layout.**
- **Input:** in the sample, press `n` and Enter, type ` by region`, and press Alt-F, which moves forward a word in a shell. Or press `j`, `j`, Enter, Home and Alt-D, which deletes a word there. A terminal sends these as Esc and the letter, in one write.
- **Right answer:** the key acts on the text or does nothing, and the dialog stays open. The dialog says that only Enter accepts and Esc cancels, and neither README.md nor NOTES.md mentions Alt.
- **What it did:** Alt-F closed the dialog, dropped the new name, and lowered Traffic's share from 2 to 1. There was no message, and the next `s` saved that share. Alt-D dissolved Charts, and Alt-B dropped the name and opened the report. `u` undoes the stray edit, if it's noticed. A comment in src/main.stet shows that reading Alt as Esc is deliberate, but it doesn't mention text fields.

**7. Minor: a scaled preview leaves out the sizes of small panes.**
- **Input:** a column of four rows, each of eight panes with a minimum of 20×5. On a terminal of 80×24, press `4`.
- **Right answer:** README.md says that "each pane is labeled with its true size". The owner's decision in NOTES.md to allow scaling says the same, and neither gives an exception.
- **What it did:** the first and fourth panes of each row had no size, while their neighbors said 39×21 or 39×22. In a column of 21 panes, none had one.

### For the owner to decide
- **Should Ctrl-C stop a long report?** A signal does, but the key waits for the report to finish. With 729 panes, `b` and then Ctrl-C took 3.5 seconds to quit, and README.md gives 45 for the report of 1,000. The unsaved edits were printed, so nothing was lost.
