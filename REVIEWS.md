# Reviews

## 2027-01-06, at d3b0da6
One small bug, in a counter's display. No acknowledged write or delete was lost in anything tried.

### What was tried
All of it was typed into the built program, on a terminal of 80 by 24.
- 107,000 random keys on 214 lists, with deletes, cuts, steps back and all four policies. After each
  key, the chip, ▶, the map, the reads and the counters matched a separate model in Python, and no
  explanation was cut short.
- The scans of the ticket's cases, and a write that's acknowledged behind a torn page.
- Files that are empty, cut short, not UTF-8, linked, piped, named twice or replaced while in use,
  and odd characters in a list or its name. Lists of up to ten million.
- Unknown keys, a paste, a resize and a cut during play, and SIGTERM.

### Bugs
1. **The Wear line cuts off the gap on a very long list.** It takes about four million writes and
   deletes.
   - Input: `A=1 B=1` and so on to `T=1`, and then `A=1 A=-` 2,100,000 times. Press `e`, under
     Greedy.
   - Right answer: a gap of 350,000, as `c` shows. NOTES.md says that with deletes, a line of
     counters that's too long drops words, "and never a count".
   - It showed `1,049,998 erases, max 350,000 per block, gap 350,0…`. A list of ten million with no
     deletes loses the end of its gap too.

### For the owner to decide
README.md or NOTES.md names each of these but the last, and the program does as they say.
- **A torn page doesn't always end its block's scan, though the ticket says that it does.** On
  `A=1 B=2`, press Space four times, `x x e x x`, and step. The scan reads on past the torn 0.1, and
  finds B at 0.2. To follow the ticket there would lose an acknowledged write, which SPEC.md rules
  out. The price is that the card looks at the pages after a torn one before it "skips" them.
- **One key drops the user's cuts for good.** On the tour, press `n`, Space three times, `x x` and
  Enter. After `r`, `l` or `2` there are 0 power cuts, and stepping back doesn't bring the cut back.
- **Versions can be used twice, and ages then go back.** The list is `B=1` to `T=1`, and then
  `B=1 F=1 J=1 N=1 R=1 A=1 A=2 A=3 A=- B=2`. Press `n`, Space three times, `x x`, Enter, Space,
  `x x`, Enter and `e`. The write after A#28 is B#25. Reads stay right, but the ages that
  Cost-benefit goes by are four less than README.md's definition gives.
- **Even wear can hold a write up for long.** Press `l 4 n` and Space three times, and then `x x`,
  Enter and Space 20 times over. One later write waits for 51 erases.
- **Stepping back is slow on a long list.** At the end of a million writes, 60 presses take 9 s,
  so a key that's held down runs far ahead of the screen.

## 2027-01-06, at 58a350d
A second look at the same code, where the first didn't look. One more small bug in a counter's
display, on a list of 13 million. No read was wrong, and no explanation was false.

### What was tried
All of it was typed into the built program.
- 192,000 steps and cuts on 132 lists, under all four policies, and 3,000 more at the end of a list
  of a million. The places, labels and counts that each explanation names were checked against the
  screen before and after the step, and none was cut short.
- The comparison on 60 lists. Its figures and bars matched a run to the end under each policy, its
  `*` marked the lowest, and "without" matched a file with the deletes taken out. Also an empty
  list, and one of deletes alone.
- The eight cases of the ticket on deletes. On 20 lists with no deletes and no cuts, the chip, the
  map and the writes' counters matched a build from before both tickets (2395c58).
- Play at each speed, with stray keys, the mouse wheel, and Ctrl-Z and `fg`. Windows from 1 by 1 to
  200 by 60, 16 colors and none, keypad and function keys, and a terminal that hangs up.
- Near misses in a list, such as `A=+5`, `A=1,B=2`, a no-break space and escape codes. Each was
  refused with its line.

### Bugs
1. **The comparison loses a policy's wear gap on a very long list.** It takes ten million erases.
   This is another screen than the Wear line above, which is whole for the same run.
   - Input: `A=1 B=1` and so on to `T=1`, and then `A=1 A=-` 6,500,000 times. Press `c`.
   - Right answer: `1*` for Round robin's gap, which is the best of the four. `2`, Esc and `e` show
     `gap 1`. SPEC.md has the counters compare the policies by how evenly the blocks wear.
   - Its row ended `6.22×10,111,107 1,263,889        …`, with no gap, and no policy had the `*` in
     that column. With 1,000,000 pairs every figure is there, but two run together, as
     `6.22×1,555,553`.

### For the owner to decide
- **Keys still act while the window is too small to show the card.** On the tour, press `n`, Space
  three times, `x x` and Enter. Shrink the window to 23 rows, and press `r`. The message stays as it
  was, but once the window is back, the card is new and the cut is gone. Play goes on unseen too.
- **Alt with a digit drops the user's cuts.** After the same cut, Alt-2 switches to Round robin with
  0 power cuts. NOTES.md says that Alt counts as Esc, but many people switch tabs with that key.
- **Quitting waits for every step back that was typed before it.** At the end of a list of a
  million, 100 Backspaces and then `q` or Ctrl-C take 10 s to leave.
- **The help doesn't know of "best so far".** It has no line for `○`, and says that "current" means
  "the map points to this copy". In a scan, that's the lesson that the ticket on skipping calls
  wrong. The ticket asks only for the legend to change.
