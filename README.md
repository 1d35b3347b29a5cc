# Inside an invented memory card

A terminal program that steps writes through a made-up flash card. Fresh pages fill, old copies go
stale, and survivors are moved before their block is erased. Cut the power at any step, and watch
the card rebuild its map from the labels on its pages.

    stet build                   # writes tmp/main
    tmp/main                     # starts on a short tour
    tmp/main lists/camera.txt    # starts on a list of your own

It needs a terminal of at least 80 by 24. In a smaller one it pauses, and you can only quit. To see
the main idea on the tour, press `n` to reach the first cleaning, Space three times, and `x` to cut
the power in the middle of a move. Then keep pressing Space.

| Key | What it does |
|-|-|
| Space or →, Backspace or ← | One step forward, or back |
| Enter, `n`, `e` | Finish this write, delete or scan, run to the next cleaning, or run to the end |
| `p`, `+`, `-` | Play or pause, faster, slower |
| `x` | Cut the power, or restore it |
| `c` | Compare the cleaning policies on the whole list |
| `1` to `4` | Redo the writes so far under another policy |
| `l`, `r` | Start on the next list, or on this one again |
| `?`, Esc, `q` | Help, back to the card, quit |

## Lists
A list is a text file of writes such as `A=42` and deletes such as `A=-`, with spaces or new lines
between them. The pages are A to T, a value is from 0 to 99, and `#` starts a comment. You can name
several files. Five lists are built in: the tour, 1,000 writes each of hot and cold, random and
in-order data, and Half deleted, which deletes K to T and then rewrites only A to J.

For a list of up to 15 million writes and deletes, with up to 999 cuts, every figure in the counters
and in the comparison is shown whole. Beyond that, one that's cut short shows `…`.

## The card
The chip has 8 blocks of 4 pages, and offers the host 20 pages. Each label has the page's letter, a
version, and how many times that version has been moved. One block is kept blank as a spare. When
the others are full, a policy picks a block, its survivors go to the spare, and it's erased to
become the new spare.

| Policy | The block that it cleans |
|-|-|
| Greedy | The one with the fewest current pages |
| Round robin | The next in turn |
| Cost-benefit | The best by pages freed × (age + 1) ÷ pages moved |
| Even wear | Greedy's, but blocks more than 4 erases behind the most worn go first |

A block's age is the number of the host's writes and markers that have reached the chip since its
newest data, whether that's current or stale. A move doesn't make data any younger. Cost-benefit
puts a block with nothing to move before all others. Even wear cleans a lagging block even if that
frees nothing, however long that holds a write up.

A block is written in order, so when the scan reads an erased page, the same step skips the rest of
that block. It does so at a torn page too, unless a later page of the block has a readable label,
since the card goes on writing after a tear. Until the map is rebuilt, a copy that it points to is
drawn `○`, as the best so far.

Recovery keeps each page's highest version. Between two copies of one version it keeps the one that
was moved less, or the first in a tie. That undoes an unfinished cleaning, so some block always
holds nothing current. Of those blocks, the spare is the one with the most erased pages, or the last
in a tie. It's erased first unless it's blank.

## Deletes
A delete that was kept only in RAM would be lost at a cut, and the scan would bring the old value
back. So the card writes a *marker*, drawn as `del`, in the same way as a value. Deleting a page
that already reads `-` takes one step and writes nothing.

A marker is current, and is moved like any survivor, while an older value of its page is readable
anywhere on the chip. It goes stale when the page is written again, or when the erase that takes the
last such value ends. A scan checks that too, before it chooses the spare.

Each marker is an extra write, but the deleted value is never moved again. To show whether that
paid, the comparison also gives each policy's extra writes with the list's deletes left out.

## What's proved
These hold for every list, every policy and any number of cuts at any steps:
- The card answers reads at all times, except from a cut to the end of the scan. Each page gives its
  last acknowledged value, or nothing if it has been deleted since, so a deleted page never comes
  back. The one exception is a write or a delete that a cut caught after it reached the chip and
  before its acknowledgment. That takes effect from the end of the scan.
- An erase starts only if each readable page in the block has a newer version, or an equal copy, in
  another block, or is a marker for a page that has no readable value left.
- A marker is current exactly while it's its page's newest version and an older value is readable,
  and no other marker is ever moved. During a write, an erase or a scan the map can lag behind that
  rule, and it catches up at the end.
- A delete is acknowledged in one step, with nothing changed, exactly when its page has no value.
- No page is written twice between erases.
- A cut leaves the card nothing but its chip and its policy.
- The card never jams: once the power stays on, the rest of the list gets done. A write or a delete
  is acknowledged within 49 steps under Greedy and Cost-benefit, and 126 under Round robin, counting
  any scan. Under Even wear it's 126, and 11 more for each erase that it would take to bring every
  block level with the most worn.
- The counts of moves, markers, cut-off writes, cuts and each block's erases match what the chip
  did, and the count of deletes matches the list.
- Every write that the chip began is counted once, as acknowledged or as extra, apart from a host's
  value that's still under way. "In all" is (acknowledged + extra) ÷ acknowledged, to the nearest
  hundredth, with a half rounded up.
- The comparison scores each policy on the whole of the same list, with no cuts, and if that has
  deletes, on just its writes too. Switching policy redoes the same acknowledged writes and deletes.
- A cleaning starts only when a write or a delete finds no erased page outside the spare. It takes
  the block that the table of policies says, and erases no other.
- A block's age is how far its newest version is behind the card's latest. Each write or marker
  takes the next version, and a scan goes on from the highest left on the chip. So if the newest
  marker is erased and a cut follows, ages can be less than the number of writes since.
- In each block, the erased pages come last.
- A scan goes forward only, takes at most 33 steps, and never skips a readable label. It skips the
  rest of a block exactly when it reads an erased or torn page with no readable label after it
  there.
- Recovery always takes the spare that's described above, and erases nothing if any block is blank.
- When the screen is told that the window is under 80 by 24, play pauses and nothing else changes.

The proofs are about the made-up chip, where a cut always leaves what it catches unreadable. They
start from a list that has been read, and stop at the values that the screen is given.

## What's checked at run time
A step stops with an error if a version or a count would pass 2^56. It's proved that the card can't
crash in any other way as it steps forward. That leaves out explaining the step and drawing it.

## What's only tested
- Reading lists, stepping back, the explanations, the keys, finding the window's size, and all
  that's drawn, including that long figures fit.
- The figures that are worked out from the erase counts: the total, the most per block and the gap.
- Which block a write goes to, and which of two equal copies recovery keeps.

The tests also watch the reads, the map, the erases, the scan's path, the counters and the limit on
steps from outside the card, with and without deletes, with a cut at every step of a short list and
with storms of random cuts. A script runs two lists of a million through the built program, one with
deletes, and another times steps back in lists of that size. slow/long_lists.stet reads the figures
of lists of up to 15 million. `stet test` leaves it out, so run it by hand after `stet build`:

    cd tmp && PROGRAM=./main stet run ../slow/long_lists.stet

## The code
In src/, chip.stet is the flash and card.stet its controller. card_rules.stet is what the proofs
know about that, and card_progress.stet is why it never jams. policy.stet picks the block to clean,
bench.stet adds the host, and timeline.stet steps it both ways. app.stet is the state of the
interface, and the files whose names end in view.stet draw it.
