# Notes

## Rules that must always hold
1. Every acknowledged write reads back correctly after a power cut, whenever it comes.
2. A block is never chosen for erasing while it holds the only current copy of a page, even if
   that's a delete's marker.
3. No page is written twice between erases.
4. Recovery has only the chip to go on: nothing in RAM survives a cut.
5. No run of power cuts jams the card. Once the power stays on, the rest of the list gets done,
   deletes and all.
6. The counters say what really happened on the chip, and every policy is compared on the same
   list.
7. A deleted page never comes back. From the acknowledgment until it's written again, it reads as
   empty, under every policy and through any cleanings and cuts.
8. A marker is current exactly while it's its page's newest version and an older value of that page
   is readable on the chip. A value that's being erased counts until the erase ends, or until the
   end of the scan if that's cut. A stale marker is never moved.
9. A scan goes forward only, never skips a readable label, and takes at most 33 steps.
10. Nothing about a run changes while the window is too small to show it.
11. A step back shows exactly what was shown before that step, even past a cut.
12. Within README.md's limit on lists and cuts, no counter and no figure in the comparison loses a
    digit or is rounded to fit.

## Other rules that a user would notice
Cuts and recovery:
- The host sends a write or a delete again if a cut catches it before its acknowledgment.
- A cut in the middle of a write or an erase leaves the page, or the whole block, unreadable until
  it's erased. It never looks fine, as it can on a real chip.
- After a cut the card stays off, so that the damage can be seen. `x` or any forward key powers it
  up and starts the scan. A cut in the scan starts it again from the first page.
- A skip is one step, for Space, for play and for stepping back. It has ▶ on the page that was read
  and on each that was skipped, and its title names the page that was read.
- A torn page with a readable label anywhere after it in its block skips nothing, even if that copy
  is stale or the next page is torn too. The card checks that in the same step, and says why.
- Recovery's spare needn't be the one from before the cut. A half-erased block, or an unfinished
  cleaning's copies, then stay until a policy picks that block, and a later scan may map those
  copies. Round robin goes on from the new spare, so it can skip blocks.
- A stale marker's version counts when a scan finds the highest. If that marker is erased and
  another cut comes before the next write, its version is used again.

Cleaning:
- A policy chooses a block for *cleaning* while it may still hold current pages. It's chosen for
  *erasing* only when the last of those has been copied.
- A tie between blocks to clean goes to the first one after the spare.
- Only a value keeps a marker current, and an older marker doesn't. A marker is moved even if its
  last older value is in the same block, and then goes stale when that block's erase ends.

Counters:
- Erase counts belong to the chip and survive a cut. An erase that's cut short counts as wear.
- Extra writes are the moves and the markers, finished or not, and the host's writes that a cut
  caught before their acknowledgment. A marker is never also "cut off", and moving one is a move.
  "In all" divides by the acknowledged writes, without the deletes.

Keys:
- `r`, `l` and a change of policy drop the user's cuts at once, and stepping back doesn't bring them
  back. After a change of policy, a write or a delete that was under way starts again.
- Every key that does something pauses play, apart from the speed keys.
- Anywhere in a list of a million, 100 steps back and a quit take under a second in all.
- In a window that's too small, `q` and Ctrl-C quit, and the program's other keys are dropped. Play
  stays paused when the window is back. A key that waits behind a long `e` or `c` goes by the
  window's size when its turn comes.
- Alt with a key counts as Esc and then that key, since a terminal sends the two alike.

The screen:
- A page whose delete was acknowledged gets a ✓, as a written one does.
- A version or an erase count that's too long for its place on the chip shows its last digits. A
  list's path that's too long shows its end.
- A line of counters that's too long drops words, commas or the list's totals. If a figure of the
  comparison outgrows its column, the columns shift, and with deletes the table drops its commas.

Files:
- A file that can't be read, or has a bad write or delete, stops the program before it draws, with
  exit code 1. Letters may be small, a list may be empty, and a line may end in LF, CR LF or CR.
