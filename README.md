# tightsort

Sorts a file of fixed-size records within the file itself, for a computer whose disk is full. It sorts memory-sized pieces where they lie, merges them into blocks that it has already read, and then moves those blocks home. The file never grows, and no temporary file is made.

**A power cut, a crash or `kill -9` during a sort loses records,** since those in memory have no other copy. Ctrl-C is safe. If you can, copy the file to another disk first.

## Running it

    stet build -o tmp/tightsort
    printf 'pear 1\nfig  2\nplum 3\nfig  0\n' > tmp/fruit
    tmp/tightsort tmp/fruit --record-size 7 --preview
    tmp/tightsort tmp/fruit --record-size 7 --key-size 4 --memory 64M
    cat tmp/fruit

| Option | Meaning |
|-|-|
| `-r`, `--record-size BYTES` | The size of each record, with any line ending. Required |
| `--key-start BYTES`, `--key-size BYTES` | The part of each record to sort by. It runs from the record's start to its end unless you say otherwise |
| `-m`, `--memory SIZE` | The most to use for the block map and buffers, such as `64M`. The default is half of what's free. The program itself takes about 2 MiB more |
| `-n`, `--preview` | Show the memory and the disk traffic, and change nothing |

Keys are compared as unsigned bytes, smallest first, and records with equal keys keep their order. A sort prints its preview on standard output, and its progress on standard error.

**To stop it,** press Ctrl-C or send a plain `kill`, and wait while it writes back the records in memory. With less `--memory` it stops sooner. The next run starts from the beginning.

| Exit code | The file |
|-|-|
| 0 | is sorted, or was only previewed |
| 1 | is unchanged: the sort was refused, and the message says why |
| 2 | is unchanged: the command line is wrong |
| 3 | has every record exactly once, but isn't sorted: you asked it to stop |
| 4 | isn't sorted, since a read failed. The records in memory were written back |
| 5 | may be damaged, since a write or the final sync failed |

On a fast disk, 10 GB of 100-byte records took 46 seconds in 256 MiB, on one core.

## What's checked

**Proved**
- The program creates, resizes, renames and removes no file. It only writes over bytes, and that each write ends within the file's starting size is checked on every call.
- A preview or a refusal never writes to the file.
- A sort starts only with a plan whose stated memory is within the budget. That it really uses no more is only tested.
- While merging, the block map never loses a slot or gives one to two blocks, and never offers one whose block is unread or is earlier output. That the merge tells the map the truth is only tested.

**Only tested**
- The file ends up in order, with the same records. It's compared with a plain sort on generated files, and with the system's `sort` on real ones.
- A stop keeps every record. Small files are stopped at every read, and a 128 MB one by real signals in each stage.
- The disk traffic is within the preview, and a refusal names the least memory that works.
- Failed reads, torn writes, a full disk and two sorts at once, on a simulated disk.

Indexes and arithmetic are checked at run time. If a bug made one of those checks fail, the program would end as in a crash.

## The code
src/plan.stet sizes the blocks and pieces. src/sort.stet runs the three stages, which are pieces.stet, merge.stet and untangle.stet, and device.stet says how they halt. src/session.stet connects them to the file, the signals and the progress display.
