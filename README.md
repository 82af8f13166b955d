# tightsort

Sorts a file of fixed-size records within the file itself, for a computer whose disk is full. It sorts memory-sized pieces where they lie, merges them into blocks that it has already read, and then moves those blocks home. The file never grows, and no temporary file is made.

**A power cut, a crash or `kill -9` during a sort loses records,** since those in memory have no other copy. Ctrl-C is safe. If you can, copy the file to another disk first. Close any other program that writes to the file, since the sort can't always notice one, and check `--record-size`, since a wrong one scrambles the records and isn't always noticed.

## Running it

    stet build -o tmp/tightsort
    printf 'pear 1\nfig  2\nplum 3\nfig  0\n' > tmp/fruit
    tmp/tightsort tmp/fruit --record-size 7 --preview
    tmp/tightsort tmp/fruit --record-size 7 --key-size 4 --memory 64M
    tmp/tightsort tmp/fruit --record-size 7 -k 0:4:nocase -k 5:1:number:desc --check
    cat tmp/fruit

| Option | Meaning |
|-|-|
| `-r`, `--record-size BYTES` | The size of each record, with any line ending. Required |
| `-k`, `--key START:SIZE` | A part of each record to sort by, with START counted from 0. Words may follow, as below. Give it up to 16 times |
| `--key-start BYTES`, `--key-size BYTES` | Another way to name a single key, which can't be mixed with `--key`. It runs from the record's start to its end unless you say otherwise |
| `-m`, `--memory SIZE` | The most to use for the block map and buffers, such as `64M`. The default is half of what's free. The program itself takes about 2 MiB more, and huge pages can round each large buffer up by as much again |
| `-n`, `--preview` | Show the memory and the disk traffic, and change nothing |
| `--check` | Say whether the file is in order, and change nothing. Not with `--preview` |
| `--binary` | Let records end without a line feed, for a file that only resembles text |

A sort prints its preview on standard output, and its progress on standard error.

**A file that's already in order is left alone.** The sort reads it once and writes nothing, so its modification time stays as it was. It ends with "already sorted, 4 records. Nothing was changed". "In order" means what it does for `--check`, so records that tie are in order. The preview and the refusals are the same as for any other file.

**Keys.** The first key decides, and each later one breaks the ties that are left. They may overlap. Records that tie on every key keep their order, even with `desc`. A key compares as unsigned bytes, smallest first, unless words follow it, in any order, as in `-k 10:20:nocase -k 50:8:number:desc`. Keys make no difference to the preview, the memory or the disk traffic.

| Word | Meaning |
|-|-|
| `desc` | Largest first, for this key alone |
| `nocase` | a to z count as A to Z, and every other byte as itself. **Accents aren't handled,** so é and É differ, and both come after Z |
| `number` | By exact value. The key has at most 32 bytes, and can't be `nocase` too |

A number is an optional `-` or `+`, then one or more digits, with at most one `.` before, among or after them. Spaces may surround it, but not tabs or the line's ending. So `7`, `007` and `+7.0` tie, as do `0` and `-.0`. Anything else, such as a blank, `1,250` or `- 5`, is no number. Those tie with each other, and come after all numbers, even with `desc`. A finished sort counts them on standard error, as in "2 records have no number in key 1".

**`--check`** reads the file through once, by the same keys as a sort, and needs no right to write it. It prints "In order: 4 records" and the lines about missing numbers, or stops at the first record that belongs before the previous one, and prints "Not in order: record 3 belongs before record 2". It needs memory for two records, and treats a partial record or cut lines as a sort does.

**A record size that would cut lines of text apart is refused,** even under `--preview` or `--check`. The sort looks at the file's first 65,536 bytes, or all of a shorter file. They count as text if they hold a line feed, and no byte below 32 other than tab, carriage return and line feed. If they're text, every record that lies wholly within them must end with a line feed, though it may hold several lines. This can't notice a wrong size in a file that isn't text.

**If the file begins as text, every later record must end with a line feed too.** A sort or a check ends at the first that doesn't, says "record 3,001 doesn't end with a line feed", and exits with 7. A sort may have reordered earlier records, but that one and all after it are untouched, so you can mend it and sort again. A check still exits with 6 if an earlier record is out of order. A preview doesn't read that far.

**To stop it,** press Ctrl-C or send a plain `kill`, and wait while it writes back the records in memory. If it hasn't written yet, it leaves the file unchanged. It may first finish ordering the piece that's in memory, and shows no progress meanwhile, which can take half a minute for a few gigabytes. With less `--memory` it stops sooner. The next run starts from the beginning.

**A paused terminal or a full pipe doesn't hold it up.** It skips the progress that isn't taken, goes on, and obeys a stop. It only waits to print its preview, before it has changed anything, and its last lines, once the file is synced.

The same goes for a job in the background under `stty tostop`. After `kill %1`, it writes back its records and exits with 3, without its last line. The system still suspends it at its preview or any other last line. If `jobs` shows it as stopped, even after `kill %1`, type `fg`, which is always safe.

**If a write fails,** it says so and tries again every second for two minutes, even if you've asked it to stop. Leave it running, since killing it then would lose records.

**Under `ulimit -v` or `-d`,** it makes a plan that fits, or refuses before the preview. But below about `ulimit -v 65800` (64.3 MiB) or `ulimit -d 61400` (60 MiB), the program can't start at all: it exits with 102, and nothing is changed. These figures were measured on x86-64 Linux.

| Exit code | The file |
|-|-|
| 0 | is sorted, was found to be in order, or was only previewed |
| 1 | is unchanged: the sort or the check was refused, or met one of 5's faults before it had tried a write. The message says why |
| 2 | is unchanged: the command line is wrong |
| 3 | has every record exactly once, but may not be sorted: you asked it to stop. After a check, or a stop before the first write, it's unchanged |
| 4 | may not be sorted, since a read failed. The records in memory were written back |
| 5 | may be damaged: the sort had tried to write, and a write or the final sync failed, or another program resized or removed it |
| 6 | is unchanged: the check found that it isn't in order |
| 7 | has every record exactly once, and is untouched from the record that has no line feed. After a check, it's unchanged |

If a sort ends early without having tried a write, its last line gives the reason and ends with "Nothing was changed", whatever its exit code.

On a fast disk, 10 GB of 100-byte records took 46 seconds in 256 MiB, on one core, and 5 seconds if it was already in order. Keys with words take longer: 3 GB took 28 seconds by a name, a date and an amount, and 3 seconds to check.

## What's checked

**Proved, of a sort that finishes, is stopped, meets a bad line or has a read fail**
- The file has exactly the records that it had, each as many times and byte for byte, whatever the keys.
- If the sort finishes, the file is in order, by the rules above for several keys, `desc`, `nocase` and `number`.
- If it finishes, it finds the file "already sorted" just when the file was in order at the start.
- It writes nothing to a file that was in order.
- If the file begins as text and there's no `--binary`, it only finishes if every record ends with a line feed, and changes nothing from the first that doesn't. If it reports a bad line, that's the one. It reports none in any other file.
- Before it ends, it syncs the file and sees that its size hasn't changed. It writes nothing after the sync.

Those say nothing of a sort whose write or sync fails, whose file is resized or removed, or that's cut off by a power cut, a crash or `kill -9`.

**Also proved**
- If a check finds the file in order, it is, by those same rules. If it finds a record out of place, that's the first such record. In text, every record up to there ends with a line feed. If it reports a bad line, that's the first, and the records before it are in order.
- A check never writes to the file, or opens it to write. Its buffer is within `--memory`, and it never insists on more memory than a sort of that file would.
- A preview or a refusal never writes to the file.
- A sort's first write comes only after it has looked for a request to stop, and found none.
- A sort keeps a note of whether it has tried a write, which each write sets truly. It only ends as unchanged without that note, and as possibly damaged with it. That nothing else alters the note is only tested.
- Between its preview and the end of its sync, a sort prints only by a call that doesn't wait for a reader. So does a check, up to its answer. That the call really doesn't wait is only tested.
- The program creates, resizes, renames and removes no file. It never writes past the file's end, going by its size when it was opened, and again just before each write.
- Without `--binary`, no preview is shown and no sort starts if the records would cut the first lines apart, by the rule above. No other sort is refused for that reason.
- From its first read to its last write, the sort can't crash on a bad index, an overflow or a full stack. Running out of memory isn't covered, though the buffers and the block map are allocated first.
- The memory that a sort plans for is within `--memory`, and at least 8 MiB below the process's own limit, as Stet's runtime reports it.
- Under `ulimit -v` or `-d`, it plans for at most 896 KiB, or else at most half of what the limit has beyond 65 MiB. That such a plan then really fits is only measured, by hand.

Both lists have two gaps. What they say of the file's contents assumes that the disk gives back the right bytes, and that no other program changes the file meanwhile. And they're about what the program finds and does: that its last line and its exit code then tell you so is only tested.

The first list is the claims on `Session.sort` in src/session.stet, and src/records.stet defines their words. The rules for one key are `Key.puts_before` in src/keys.stet, and the top of src/numbers.stet.

**Only tested**
- That the sort finishes unless something stops it, that the record size and keys are read from the command line as you meant them, and that records that tie keep their order. It's compared with a plain sort on generated files, and with the system's `sort` and Python's on real ones.
- The messages and the exit codes, and the counts of missing numbers. "Nothing was changed" is compared with the file after a stop, a resize or a failed disk call at each step, and the built program has its sync fail and its file removed.
- That the built program goes on, and obeys a stop, with a paused terminal, a full pipe or socket, and in the background under `stty tostop`.
- That a file that's in order keeps its modification time, is read just once, and isn't written when its sync fails or it's resized.
- That a check gives an answer unless something stops it. Also its refusals, that a signal stops it, that it reads the file once, and the memory that it really uses.
- That a signal makes it stop. Small files are stopped at every read, at every step before the first write, and by every signal that can be caught. A 128 MB one is stopped in each stage.
- That it really uses no more memory than it states, to within 32 KiB. What it allocates is measured with the block map, the index, the buffers and the runs' bookkeeping each as the largest part. The built program is measured through whole sorts, without huge pages, on records from 1 byte to 256 KiB, once with the block map as half its memory, and with keys that have words. A long command line adds to the program's own memory, by about 70 KiB for 16 keys.
- The built program sorts 128 MB under a runtime limit of 16 MiB.
- The plan fits in the memory that's free, the disk traffic is within the preview, and a refusal names the least memory that works.
- That a refusal for cut lines gives the first line's size, and that a read that fails during the look is a refusal.
- Trying a write again for two minutes, waiting on a full disk, two sorts at once and a file that's resized during a sort, on a simulated disk.
- A file that another program has open to write is refused, even through a link.

**Measured by hand:** that the built program doesn't run out of memory after its preview, under `ulimit -v` and `-d` from the least at which it starts. No test sets those, since the addresses that the runtime reserves can depend on the machine. So on another processor, or with a new version of Stet, measure the figures in src/memory.stet again.

**Checked at run time:** indexes and arithmetic before the sort starts, and in the messages after its last write, and during a check. No record is only in memory then.

## The code
src/keys.stet and numbers.stet give each key a code, which compares as plain bytes, and records.stet joins those into a record's sort key. None of that is stored. src/check.stet is `--check`, order.stet tells it and the sort's first stage whether records are in order, and missing.stet counts missing numbers.

src/lines.stet looks at the start of the file for cut lines, line_ends.stet finds the later ones, and src/plan.stet sizes the blocks and pieces. src/sort.stet runs the three stages, which are pieces.stet, merge.stet and untangle.stet, and device.stet says how they halt and what proofs know of the file. The merge reads its runs (runs.stet) through the block map (mapped.stet), and tournament.stet picks the next record. src/session.stet connects the sort to the file, the signals and the progress display.

A module's longer proofs are in src/proofs/, and none of that is compiled. To read a file without its claims, run `stet doc src/merge.stet --code`.
