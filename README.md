# Inside an invented memory card

This terminal program teaches new firmware engineers how a flash memory card keeps its data. It
steps a list of writes through a made-up card, and lets you cut the power at any step.

A flash chip is divided into *blocks* of *pages*, and a page can't be overwritten until its whole
block is erased. So when the *host*, the device that uses the card, sends a new value, the card puts
it in a fresh page, with a *label* that says what it is. The card points a *map* in its RAM to that
page, and then *acknowledges* the write, which tells the host that it's safe. The new copy is now
*current*, and the old one is *stale*.

When the fresh pages run out, the card has to *clean* a block. It moves the block's current copies,
its *survivors*, to a blank block that it keeps as a *spare*, and then erases it. Each move is an
extra write and each erase wears the block, so the *policy* that picks the block matters.

A power cut wipes the map, and leaves any page that was being written or erased *torn*, which means
unreadable. The card recovers by a *scan*, which rebuilds the map from the labels.

## Running it
You need a terminal of at least 80 by 24. In a smaller one the program pauses, and you can only
quit. Build it and start it from the top of the project:

    stet build
    tmp/main

It starts on the tour, a list of 40 writes. The chip is on the left, above an explanation of the
last step and the counters. On the right is the map, with what each of the host's pages reads, and
what was last acknowledged for it.

1. Press `n` to run to the first cleaning. Block 0 has two stale copies (`×`) and two survivors
   (`●`). `A#3` is a label, with the host's page A and the version 3, and 11 is the value.

       0▶×A#1    10▶×B#2    20▶●A#3    11▶●C#4    30    0 clean

2. Press Space three times, and then `x` to cut the power in the middle of the second move. The map
   is lost, and the copy that was being written to block 7 is torn.

       7 ?A#3′   11 ▒▒ torn ▒▒ ·········· ··········    0

3. Press Space to power up. More presses step through the scan, and Enter finishes it. Every line of
   the map then has a `✓`, since its page reads what was acknowledged.

       A → 0.2    11   11 ✓

4. Press `c` to compare the policies on the whole tour. Cost-benefit makes the fewest extra writes,
   7, and Round robin wears the blocks most evenly. Press `q` to quit.

| Key | What it does |
|-|-|
| Space or →, Backspace or ← | Take one step forward, or one back |
| Enter, `n`, `e` | Finish this write, delete or scan, run to the next cleaning, or run to the end |
| `p`, `+` or `=`, `-` | Play or pause, play faster, or play slower |
| `x` | Cut the power, or restore it |
| `c` | Compare the cleaning policies on the whole list |
| `1` to `4` | Redo the writes so far under another policy |
| `l`, `r` | Start on the next list, or on this one again |
| `?`, Esc, `q` | Show the help, go back to the card, or quit |

## Lists
A list is a text file of writes such as `A=42` and deletes such as `A=-`, with spaces or new lines
between them. The pages are A to T, a value is from 0 to 99, and `#` starts a comment. To start on a
list of your own, name its file, or several files:

    tmp/main lists/camera.txt

Five lists are built in. After the tour come Hot and cold, Random and In order, which have 1,000
writes each. The last is Half deleted, which deletes K to T and then rewrites only A to J.

For a list of up to 15 million writes and deletes, with up to 999 cuts, every figure in the counters
and in the comparison is shown whole. Beyond that, one that's cut short shows `…`.

## The card
The chip has 8 blocks of 4 pages, and offers the host 20 pages. Each label has the page's letter, a
version, and how many times that version has been moved. One block is kept blank as a spare. When
the others are full, a policy picks a block, its survivors go to the spare, and it's erased to
become the new spare.

| Policy | The block that it cleans |
|-|-|
| Greedy | The one with the fewest current pages |
| Round robin | The next in turn |
| Cost-benefit | The best by pages freed × (age + 1) ÷ pages moved |
| Even wear | Greedy's, but blocks more than 4 erases behind the most worn go first |

A block's age is the number of the host's writes and markers that have reached the chip since its
newest data, whether that's current or stale. A move doesn't make data any younger. Cost-benefit
puts a block with nothing to move before all others. Even wear cleans a lagging block even if that
frees nothing, however long that holds a write up.

A block is written in order, so when the scan reads an erased page, the same step skips the rest of
that block. It does so at a torn page too, unless a later page of the block has a readable label,
since the card goes on writing after a tear. Until the map is rebuilt, a copy that it points to is
drawn `○`, as the best so far.

Recovery keeps each page's highest version. Between two copies of one version it keeps the one that
was moved less, or the first in a tie. That undoes an unfinished cleaning, so some block always
holds nothing current. Of those blocks, the spare is the one with the most erased pages, or the last
in a tie. It's erased first unless it's blank.

## Deletes
A delete that was kept only in RAM would be lost at a cut, and the scan would bring the old value
back. So the card writes a *marker*, drawn as `del`, in the same way as a value. Deleting a page
that already reads `-` takes one step and writes nothing.

A marker is current, and is moved like any survivor, while an older value of its page is readable
anywhere on the chip. It goes stale when the page is written again, or when the erase that takes the
last such value ends. A scan checks that too, before it chooses the spare.

Each marker is an extra write, but the deleted value is never moved again. To show whether that
paid, the comparison also gives each policy's extra writes with the list's deletes left out.

## What's proved
SPEC.md's three rules are proved for every list, every policy and any number of cuts at any steps.
1. **Every acknowledged write reads back correctly after a power cut.** The card answers reads at
   all times, except from a cut to the end of the scan. Each page gives its last acknowledged value,
   or nothing if it has been deleted since, so a deleted page never comes back. The one exception is
   a write or a delete that a cut caught after it reached the chip and before its acknowledgment.
   That takes effect from the end of the scan.
2. **A block is never chosen for erasing while it holds the only current copy of a page.** An erase
   starts only if each readable page in the block has a newer version, or an equal copy, in another
   block, or is a marker for a page that has no readable value left.
3. **No page is written twice between erases.**

The rules below are proved for all the same lists, policies and cuts.

### Cuts and recovery
- A cut leaves the card nothing but its chip and its policy.
- The card never jams: once the power stays on, the rest of the list gets done. A write or a delete
  is acknowledged within 49 steps under Greedy and Cost-benefit, and 126 under Round robin, counting
  any scan. Under Even wear it's 126, and 11 more for each erase that it would take to bring every
  block level with the most worn.
- In each block, the erased pages come last.
- A scan goes forward only, takes at most 33 steps, and never skips a readable label. It skips the
  rest of a block exactly when it reads an erased or torn page with no readable label after it
  there.
- Recovery always takes the spare that's described above, and erases nothing if any block is blank.

### Cleaning
- A cleaning starts only when a write or a delete finds no erased page outside the spare. It takes
  the block that the table of policies says, and erases no other.
- A block's age is how far its newest version is behind the card's latest. Each write or marker
  takes the next version, and a scan goes on from the highest left on the chip. So if the newest
  marker is erased and a cut follows, ages can be less than the number of writes since.

### Deletes and markers
- A marker is current exactly while it's its page's newest version and an older value is readable,
  and no other marker is ever moved. During a write, an erase or a scan the map can lag behind that
  rule, and it catches up at the end.
- A delete is acknowledged in one step, with nothing changed, exactly when its page has no value.

### The counters, the comparison and the window
- The counts of moves, markers, cut-off writes, cuts and each block's erases match what the chip
  did, and the count of deletes matches the list. A write is *cut off* if a cut catches it before
  its acknowledgment.
- Every write that the chip began is counted once, as acknowledged or as extra, apart from a host's
  value that's still under way. "In all" is (acknowledged + extra) ÷ acknowledged, to the nearest
  hundredth, with a half rounded up.
- The comparison scores each policy on the whole of the same list, with no cuts, and if that has
  deletes, on just its writes too. Switching policy redoes the same acknowledged writes and deletes.
- When the screen is told that the window is under 80 by 24, play pauses and nothing else changes.

### Where the proofs stop
The proofs are about the made-up chip, where a cut always leaves what it catches unreadable. They
start from a list that has been read, and stop at the values that the screen is given.

## What's checked at run time
A step stops with an error if a version or a count would pass 2^56. It's proved that the card can't
crash in any other way as it steps forward. That leaves out explaining the step and drawing it.

## What's only tested
- Reading lists, stepping back, the explanations, the keys and finding the window's size are only
  tested. So is all that's drawn, including that long figures fit.
- The erase counts are proved, but their total, the most per block and the gap between the most and
  least worn blocks are only tested.
- Which block a write goes to is only tested, and so is which of two equal copies recovery keeps.

The tests also watch the reads, the map, the erases, the scan's path, the counters and the limit on
steps from outside the card, with and without deletes, with a cut at every step of a short list and
with storms of random cuts. A script runs two lists of a million through the built program, one with
deletes. Another times steps back in lists of that size, and a third reads the comparison of a list
of a million and a half. slow/long_lists.stet reads the figures of lists of up to 15 million.
`stet test` leaves it out, so run it by hand after `stet build`:

    cd tmp && PROGRAM=./main stet run ../slow/long_lists.stet

## The code
In src/, chip.stet is the flash and card.stet its controller. card_rules.stet is what the proofs
know about that, and card_progress.stet is why it never jams. policy.stet picks the block to clean,
bench.stet adds the host, and timeline.stet steps it both ways. request_list.stet reads the lists,
and score.stet compares the policies. app.stet is the state of the interface, and narration.stet
explains each step. The files whose names end in view.stet draw it all, at the size that screen.stet
gives, and main.stet runs it on the terminal.

The code calls a write or a delete from the host a *request*. It calls a page of the chip a *cell*,
to keep that apart from the host's pages.

A module's tests are in the .tests file of the same name. scan.tests, deletes.tests, play.tests,
help.tests and window_size.tests each follow one topic on the whole screen. The helpers that tests
share are in test_lists.tests and test_window.tests. NOTES.md has the rules that a change has to
keep. To check one, run `stet prove --thorough` and then `stet test --thorough --scripts`.
