# Reviews

## 2027-01-07, of 5bd6b1c

### Bug: while its terminal is paused, the sort stalls and `kill` doesn't stop it
- **Input:** 6,000,000 random lines of 15 digits, and `tightsort FILE -r 16 -m 4M` on a terminal. Press Ctrl-S during the merge, so that the terminal takes no more output. Two seconds later, send a plain `kill`.
- **Right answer:** it writes back the records in memory, without waiting for the terminal. README.md says that a plain `kill` stops it, and NOTES.md that the sort goes on if the progress can't be printed. Without Ctrl-S, it exits with 3 in 0.07 seconds.
- **What it did:** it stood still in mid-merge, and wrote nothing back. It was still there a minute after the `kill`. A `kill -9`, which is what a shutdown sends next, then lost 32,768 records in one run and 49,199 in another.
- Nothing is lost if the terminal is resumed: after Ctrl-Q, it exits with 3. Ctrl-C on that terminal also stops it. test/signals.py relies on the same stall, with a full pipe, to hold the sort still.

### For the owner to decide
README.md or NOTES.md names each of these gaps, and I saw each one. Those that you've already accepted, which are `kill -9` and other programs' writes, aren't listed again.
1. **One control byte turns off the look for cut lines.** With 10,000 lines of 100 letters, `-r 100` is refused. With a form feed at the start of line 61, it says "sorted 10,100 records", exits with 0, and leaves 4 lines whole. Old reports and DOS files have such bytes. Should a form feed and Ctrl-Z count as text?
2. **A disk that refuses writes for four seconds loses records.** After five I/O errors in a row, the sort gave that block up and exited with 5, though the next write would have worked. It waits without limit for a full disk. Should it wait longer here too?
3. **A stop spoils the order of ties for good.** With `-k 0:1` on numbered lines, a stop in the merge and then a second run left equal keys out of their first order, with no warning. Only NOTES.md says so. Should the message at a stop say it?
4. **"THE FILE MAY BE DAMAGED" is said of a file that was never written.** Append a record while a file that's in order is being sorted, and it exits with 5 and that warning. Someone might then restore an older backup over a good file. Should it say that nothing was written?
5. **A record size that's a multiple of the line's can give a false comfort.** README.md's four fruit aren't in order, but with `-r 14` they're "In order" and "already sorted", as 2 records.

### What I tried, and found right
- 18,000 generated files against a model in Python, about half of them in order, with up to 16 keys and from the least memory up. I compared the bytes, the order of ties, the last line, the missing numbers, the modification time and `--check`.
- Signals 1 to 64 in mid-sort, but for SIGKILL and those that suspend. Beside those that report a crash, only 32 and 33, which the C library keeps for itself, lose records.
- A file that's renamed, removed, replaced, cut, extended or rewritten during a sort or a check. Four sorts at once, links, odd names, sparse files, closed or full output, and output sent to the file itself.
- Failed reads, failed and short writes, a full disk and failed syncs, injected into the built program. After a removal or a failed sync, a line of the runtime's about `Disk.close` follows the damage warning, which is only confusing.
- Odd sizes and keys on the command line, `ulimit -v` and `-d` from 60 to 137 MiB, and other limits. Files of 128 MiB, with records from 1 byte to 32 MiB and long ties, took at most 25 seconds.

## 2027-01-07, a second review of the same code (7ae5869)

**I found no new bug.** The one above is still open, and there's another way into it. With `stty tostop`, press Ctrl-Z during the merge and type `bg`. The sort is suspended when it next prints its progress, and stays so after `kill %1`. Closing the terminal lets it write its records back.

### For the owner to decide
README.md or NOTES.md names each of these gaps, and I saw each one. They're in addition to the five above.

6. **A bad line after the first 65,536 bytes scrambles good lines, with no warning.** I sorted 10,000 lines of 32 bytes with `-r 32`. With line 3,001 a byte short and line 8,001 a byte long, it said "sorted 10,000 records", exited with 0, and about half of the lines were cut apart. With a two-byte `é` in place of a letter in 32 of the later lines, it said "sorted 10,001 records", and left 2,694 lines whole. This needs the errors to add up to whole records, or else the file's size gives it away. Should a file that begins as text have all its line endings looked at before it's written?
7. **Ctrl-C is ignored once a file that fits in memory has been read.** I sorted 48,000,000 records of 64 bytes with `-k 40:12:number -k 0:30:nocase` and the default memory. The progress stood still for 32 seconds. I pressed Ctrl-C near the start of that, when nothing had been written. It never said "Stopping", rewrote the file, and exited with 0, 38 seconds later. No record was lost. But someone who has just noticed a wrong key or record size can't call it off, and it looks hung, which invites a `kill -9`. Should a stop that comes before a piece's first write leave that piece alone?
8. **Some ordinary text isn't looked at for cut lines.** This is like gap 1, but needs no stray byte. With 10,000 lines of 32 characters in UTF-16, which Windows calls "Unicode", `-r 32` in place of 64 said "sorted 20,000 records", exited with 0, and left no line whole. A wrong size did the same to lines that end in a carriage return alone. Should those count as text?

### What I tried, and found right
- On a terminal: sizes from 0 by 0 to 65,535 by 65,535, `TERM=dumb`, and closing it in mid-merge. Ctrl-Z followed by `fg`, `bg`, `kill %1`, `exit` or closing it. A flood of SIGINT until it had exited.
- 2,000 generated files with keys, from the least memory up, each stopped or given a failed read at a random read of the built program, and then sorted again. Every record was kept, and the exit codes were right. The bytes really read and written were within the preview, and the memory that a refusal names was just enough.
- A 5 GB file in 16 MiB, and records of 2.5 GB. A 3 GB register with many ties took 52 seconds in 64 MiB, by three keys.
- 3,000 starts under `ulimit -v` or `-d` from 64 MiB to 2.5 GiB, with records of up to 48 MiB, and 17 whole sorts of 1.2 GB under such limits. About 360 sorts and stops on a terminal under the tightest limits. None ran out of memory after its preview.
- A read, a write or a sync that takes from 150 to 400 seconds, with and without signals. Twenty signals during a two-minute wait on a full disk. A full quota, other error codes, and a kernel without the newer system calls.
- A name with `..` after a link, a removed file reached by /dev/fd, repeated options, and `ulimit -n` from 4 to 12. With 5, the program can't start, and exits with 102.
- Only confusing: the bar counts both reads and writes, and in MB, so a file that the preview calls 91.6 MiB shows "0 B of 192.0 MB".
