# tightsort

tightsort sorts a file of fixed-size records within the file itself, for a computer whose disk is full. It sorts memory-sized pieces where they lie, merges them into blocks that it has already read, and then moves those blocks home. The file never grows, and no temporary file is made.

**A power cut, a crash or `kill -9` during a sort loses records,** since those in memory have no other copy. Ctrl-C is safe. If you can, copy the file to another disk first. Close any other program that writes to the file, and check the record size, since a wrong one scrambles the records and isn't always noticed.

## Sorting a file

Give it the file, and the size of each record with its line ending. From the top of this project:

    stet build -o tmp/tightsort
    printf 'pear 1\nfig  2\nplum 3\nfig  0\n' > tmp/fruit
    tmp/tightsort tmp/fruit --record-size 7
    cat tmp/fruit

It prints a preview of the memory and the disk traffic that it needs, shows its progress, and ends with "tightsort: sorted 4 records". The file then holds:

    fig  0
    fig  2
    pear 1
    plum 3

A file that's already in order is read once, and isn't written. If the sort won't fit in memory, it's refused before anything has changed.

To stop a sort, press Ctrl-C or send a plain `kill`, and wait while it writes back the records in memory. The next run starts from the beginning. If it says that a write has failed, leave it running, since it's trying again.

| Option | What it does |
|-|-|
| `-r`, `--record-size BYTES` | Gives the size of each record. It's required. |
| `-k`, `--key START:SIZE` | Sorts by this part of each record, with START counted from 0. You can give up to 16 keys. |
| `--key-start BYTES`, `--key-size BYTES` | Names a single key, in place of `--key`. By default the key is the whole record. |
| `-m`, `--memory SIZE` | Limits the block map and the buffers, as in `64M`. The default is half of what's free. The program itself takes about 2 MiB more. |
| `-n`, `--preview` | Shows the preview, and changes nothing. |
| `--check` | Says that the file is in order, or names the first record that isn't, and changes nothing. It can't go with `--preview`. |
| `--binary` | Turns off the guard for lines, for a file that only resembles text. |

### Keys

This sorts the fruit by name in any case, and then by the largest number:

    tmp/tightsort tmp/fruit -r 7 -k 0:4:nocase -k 5:1:number:desc

The first key decides, and each later one breaks the ties that are left. Records that tie on every key keep their order. A key compares as plain bytes, smallest first, unless these words follow it:

- `desc` puts the largest first.
- `nocase` treats a to z as A to Z. It doesn't handle accents, so é and É differ.
- `number` compares exact values, such as `-3`, `007` and `+7.50`, with any spaces around them. Anything else, such as a blank or `1,250`, comes after all the numbers, and the sort says how many there were.

### The guard for lines

If a file begins as text, every record has to end with a line feed. One that doesn't is a *bad line*, and moving it would pull a line apart. A bad line in the first 65,536 bytes usually means a wrong record size, so the sort is refused. A later one ends the sort, which names it. That record and all after it are untouched, so you can mend it and sort again.

### Exit codes

| Code | What has become of the file |
|-|-|
| 0 | It's sorted, was found to be in order, or was only previewed. |
| 1 | It's unchanged. The command was refused, or met one of 5's faults before it had tried a write. |
| 2 | It's unchanged. The command line is wrong. |
| 3 | It has every record exactly once, but may not be sorted. You asked for a stop. |
| 4 | It may not be sorted, since a read failed. The records in memory were written back. |
| 5 | It may be damaged. The sort had tried to write, and a write or the final sync failed, or another program resized or removed the file. |
| 6 | It's unchanged. The check found that it isn't in order. |
| 7 | It has every record exactly once, and is untouched from its first bad line on. |

## Limits

- What counts as text is a guess. A form feed or a Ctrl-Z in the first 65,536 bytes turns off the guard for lines, and an earlier sort can move such a byte there. The guard is also off for UTF-16, and for lines that end in a carriage return alone.
- A record size that's a multiple of the line's is taken at its word, so several lines move as one record.
- A stop can change the order of ties for good.
- Signals 32 and 33 lose records, as `kill -9` does.
- The progress bar counts both reads and writes, so its total is twice the bytes that a stage covers.
- A signal that comes while it waits to print its last lines ends it with none of its own exit codes. The file is synced by then.
- If closing the file fails after a good sync, the runtime still prints a line about `Disk.close`.

NOTES.md has the rules for rarer cases.

## What's proved, and what's only tested

The proofs assume that the disk gives back the right bytes, and that no other program changes the file meanwhile.

**This is proved of a sort that finishes, is stopped, meets a bad line or has a read fail.** It says nothing of one whose write or sync fails, or that's killed.
- The file has exactly the records that it had, each as many times and byte for byte.
- If the sort finishes, the file is in the order of the keys. It's found to be already sorted just when it was in order at the start.
- Nothing is written to a file that was in order.
- Under the guard for lines, nothing changes from the first bad line on, and the sort only finishes if there's none. A bad line that it reports is the first.
- The file is synced after the last write.

**This is proved too.**
- The program creates, resizes, renames and removes no file, and never writes past the end that it last saw. A preview, a check or a refusal never writes at all.
- A check's finding is true, whether that's a file in order, the first record out of place or the first bad line.
- Under the guard for lines, no sort starts if a bad line lies wholly within the first 65,536 bytes, and no other file is refused for that reason.
- The memory that a sort plans for is within `--memory`, and within the process's own limit.
- From its first read of a piece to its last write, a sort can't crash on a bad index, an overflow or a full stack. Running out of memory isn't covered.
- A sort's first write comes only after it has looked for a request to stop, and found none.

**This is only tested.**
- A sort finishes and a check answers, unless something stops them, and ties keep their order. The results are compared with a plain sort on generated files, and with the system's `sort` and Python's on real ones.
- The command line is read as you meant it. The messages, the exit codes and the counts of missing numbers tell you truly what happened.
- A signal stops it in each stage, even while nothing is taking its progress.
- The memory that it really uses is within 32 KiB of the preview's figure, beside the program's own, and the disk traffic is within the preview.
- It copes with failed writes, a full disk, a second sort, and a file that's resized or renamed.

That it doesn't run out of memory under `ulimit -v` or `-d` is only measured by hand, on x86-64 Linux. On another processor, or with a new version of Stet, measure the figures in src/memory.stet again.

## The code

- src/main.stet runs the commands. ending.stet chooses their exit codes, and messages.stet words their last lines.
- src/sort.stet runs the three stages, which are pieces.stet, merge.stet and untangle.stet. They see the file through device.stet.
- src/session.stet is that device for the real file, and is where records are kept or lost. The first list of proofs above is the claims on `Session.sort`.
- src/keys.stet, numbers.stet and records.stet define the order, and check.stet is `--check`. The guard for lines is file_kind.stet and bad_lines.stet.
- src/proofs/ has the longer proofs. To read a file without its claims, run `stet doc src/merge.stet --code`.
- src/scenes/ tests the whole command on a simulated machine, with a file for each subject. The scripts in test/ try the built program.

Run `stet test` as you work. A change has to pass `stet prove --thorough`, and then `stet test --thorough --scripts`.
