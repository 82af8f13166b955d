# Reviews

## 2027-01-07, of 5bd6b1c

### Bug: while its terminal is paused, the sort stalls and `kill` doesn't stop it
- **Input:** 6,000,000 random lines of 15 digits, and `tightsort FILE -r 16 -m 4M` on a terminal. Press Ctrl-S during the merge, so that the terminal takes no more output. Two seconds later, send a plain `kill`.
- **Right answer:** it writes back the records in memory, without waiting for the terminal. README.md says that a plain `kill` stops it, and NOTES.md that the sort goes on if the progress can't be printed. Without Ctrl-S, it exits with 3 in 0.07 seconds.
- **What it did:** it stood still in mid-merge, and wrote nothing back. It was still there a minute after the `kill`. A `kill -9`, which is what a shutdown sends next, then lost 32,768 records in one run and 49,199 in another.
- Nothing is lost if the terminal is resumed: after Ctrl-Q, it exits with 3. Ctrl-C on that terminal also stops it. test/signals.py relies on the same stall, with a full pipe, to hold the sort still.

### For the owner to decide
README.md or NOTES.md names each of these gaps, and I saw each one. Those that you've already accepted, which are `kill -9` and other programs' writes, aren't listed again.
1. **One control byte turns off the look for cut lines.** With 10,000 lines of 100 letters, `-r 100` is refused. With a form feed at the start of line 61, it says "sorted 10,100 records", exits with 0, and leaves 4 lines whole. Old reports and DOS files have such bytes. Should a form feed and Ctrl-Z count as text?
2. **A disk that refuses writes for four seconds loses records.** After five I/O errors in a row, the sort gave that block up and exited with 5, though the next write would have worked. It waits without limit for a full disk. Should it wait longer here too?
3. **A stop spoils the order of ties for good.** With `-k 0:1` on numbered lines, a stop in the merge and then a second run left equal keys out of their first order, with no warning. Only NOTES.md says so. Should the message at a stop say it?
4. **"THE FILE MAY BE DAMAGED" is said of a file that was never written.** Append a record while a file that's in order is being sorted, and it exits with 5 and that warning. Someone might then restore an older backup over a good file. Should it say that nothing was written?
5. **A record size that's a multiple of the line's can give a false comfort.** README.md's four fruit aren't in order, but with `-r 14` they're "In order" and "already sorted", as 2 records.

### What I tried, and found right
- 18,000 generated files against a model in Python, about half of them in order, with up to 16 keys and from the least memory up. I compared the bytes, the order of ties, the last line, the missing numbers, the modification time and `--check`.
- Signals 1 to 64 in mid-sort, but for SIGKILL and those that suspend. Beside those that report a crash, only 32 and 33, which the C library keeps for itself, lose records.
- A file that's renamed, removed, replaced, cut, extended or rewritten during a sort or a check. Four sorts at once, links, odd names, sparse files, closed or full output, and output sent to the file itself.
- Failed reads, failed and short writes, a full disk and failed syncs, injected into the built program. After a removal or a failed sync, a line of the runtime's about `Disk.close` follows the damage warning, which is only confusing.
- Odd sizes and keys on the command line, `ulimit -v` and `-d` from 60 to 137 MiB, and other limits. Files of 128 MiB, with records from 1 byte to 32 MiB and long ties, took at most 25 seconds.
