# Notes

## Open questions about the spec
- **What may a write that wasn't acknowledged leave behind?** The spec doesn't say. Here its page
  reads as the new value if the write had reached the chip before the cut, and otherwise as the last
  acknowledged one. Either way, the host sends the write again when the power is back.
- **When is a block "chosen for erasing"?** The spec also has survivors moved before an erase, so
  there are two choices here. A policy chooses a block for *cleaning* while it may still hold
  current pages. It's chosen for *erasing* only when the last of those has been copied.
- **Does "any moment" include the middle of a write or an erase?** Here it does. The page, or the
  whole block, is then unreadable until it's erased. A real chip can also leave pages that look
  fine and aren't, which this one never does.
- **May Even wear hold a write up for as long as it likes?** Here it cleans a lagging block even if
  that frees nothing. After 20 cuts in one block's erase, a write of Hot and cold waits for 51
  cleanings, against at most 4 with no cuts. It could instead level one block for each write, and
  close the gap more slowly.
- **Should a run that's replaced be kept?** Here `r`, `l` and a change of policy drop the user's
  cuts at once, and stepping back doesn't bring them back. They could be undone like a step.

## Rules that must always hold
1. Every acknowledged write reads back correctly after a power cut, whenever it comes.
2. A block is never chosen for erasing while it holds the only current copy of a page.
3. No page is written twice between erases.
4. Recovery has only the chip to go on: nothing in RAM survives a cut.
5. No run of power cuts jams the card. Once the power stays on, the rest of the list gets written.
6. The counters say what really happened on the chip, and every policy is compared on the same
   writes.

## Other rules that a user would notice
- After a cut the card stays off, so that the damage can be seen. `x` or any forward key powers it
  up and starts the scan. A cut in the scan starts it again from the first page.
- Recovery's spare needn't be the one from before the cut. A half-erased block, or an unfinished
  cleaning's copies, then stay until a policy picks that block, and a later scan may map those
  copies. Round robin goes on from the new spare, so it can skip blocks.
- Erase counts belong to the chip and survive a cut. An erase that's cut short counts as wear.
- Extra writes are the moves, finished or not, and the host's writes that a cut caught before their
  acknowledgment.
- The comparison always runs the whole list on a new card with no cuts. Switching policy drops the
  cuts so far, and a write that's under way starts again.
- A tie between blocks to clean goes to the first one after the spare.
- Every key that does something pauses play, apart from the speed keys.
- Alt with a key counts as Esc and then that key, since a terminal sends the two alike.
- A version or an erase count that's too long for its place on the chip shows its last digits. A
  list's path that's too long shows its end.
- A file that can't be read, or has a bad write, stops the program before it draws, with exit code 1.
  Letters may be small, a list may be empty, and a line may end in LF, CR LF or CR.
