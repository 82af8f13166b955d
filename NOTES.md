# Notes

## Rules that must always hold
1. Whether a sort finishes or I stop it, my file has the same records as before, each exactly once and byte for byte, whatever the keys. That never depends on anyone reading the progress.
2. When a sort finishes, the records are in the order of my keys.
3. My file never grows, and no other file is made.
4. A sort never plans for more memory than this process's own limit allows. If the block map and the buffers won't fit, I get a refusal and no crash, before anything has changed.
5. A sort never moves more data than its preview said.
6. A preview and a check never change my file. A sort never writes to a file that's already in order, even if I stop it.
7. Without `--binary`, a sort never cuts apart a line of a file that begins as text. If the first 65,536 bytes have a bad line, the file is never changed.
8. A check says "In order", and a sort says "already sorted", of just the files that were in order when it began.
9. I'm told truthfully what has become of my records, even if the disk fails. It says "Nothing was changed" only if that's true, and warns of damage only if it tried to write.

## Other rules that a user would notice

### Refusals
- A file whose size isn't a whole number of records is refused, and so is anything but a regular file.
- The look at the first 65,536 bytes comes after that refusal, and before the one for memory. If a read fails during the look, or finds the file cut short, the sort is refused. The preview's figures leave the look out.
- A file is refused as busy if another sort has it, or if the system can tell that another program has it open to write. It can't for another user's file, a network disk or the name /dev/stdin.
- A sort is refused if the file is replaced just as it's being opened.
- A sparse or compressed file is refused if the disk has no room for its full size. So is a file that's larger than `ulimit -f`.
- A sort is refused if its preview can't be printed.

### Memory and disk traffic
- `--memory` is a ceiling: the sort never plans for more than what's free, or than the process's own limit, less 8 MiB. If the system won't say what's free, `--memory` is required, and the process's limit still applies.
- Under `ulimit -v` or `-d`, a plan takes at most half of what the limit has beyond 66 MiB, but 896 KiB is always allowed. If no plan is that small, the sort is refused. Below about `ulimit -v 65800` or `-d 61400`, the program can't start, and exits with 102.
- Huge pages can round each large buffer up by about 2 MiB, and 16 keys add about 70 KiB to the program's own memory.
- The block size is chosen for a spinning disk, so the sort may make an extra pass to save seeks.
- Keys make no difference to the preview, the memory or the disk traffic.
- A sort finds out whether the file is in order as it reads the pieces, under "Sorting pieces". That stage writes nothing before the first piece that has a record out of place, and nothing of a piece that has a bad line.

### Keys
- A key's START and SIZE are plain digits, and its words are in lower case, in any order. Keys may overlap.
- A number is an optional `-` or `+`, then one or more digits, with at most one `.` before, among or after them. Its key has at most 32 bytes, and can't be `nocase` too.
- Keys that have no number tie with each other, and come last even with `desc`. Ties keep their order under `desc`, and count as in order.
- Only the space, byte 32, may surround a number. A key that takes in a tab or the line's ending has no number.
- The lines about missing numbers come in the order of the keys, and before the line that says the file is sorted, or already sorted. There are none after a stop, a failure, a bad line, a preview or "Not in order".

### Text
- The first 65,536 bytes, or all of a shorter file, count as text if they hold a line feed, and no byte below 32 other than tab, carriage return and line feed. That's decided afresh on each run.
- A bad line that lies wholly within those bytes is a refusal, even in a preview or a check. A preview doesn't read far enough to find a later one.
- A check exits with 6 if a record before the bad line is out of order, and with 7 if the bad line itself is the first that's out of order.

### Stopping
- Every signal that would end the program asks for a stop, and repeating one doesn't hurry it. The exceptions can't be caught: those that README.md names, and those that report a crash, such as SIGABRT. They lose the records in memory, as a hard `ulimit -t` does, and the owner accepts that. Under `nohup`, SIGHUP is ignored.
- A sort that hasn't tried a write obeys a stop until it has synced, even if the file is in order or has a bad line. Once it has tried one, a signal that comes after the last read is ignored, and the sort finishes.
- A sort may finish ordering the piece that's in memory before it stops, and shows no progress meanwhile.
- The signals that stop a sort stop a check too, which then prints no answer. One that comes after its last read is ignored.

### Output
- The preview and a check's answer go to standard output, and all else to standard error.
- If nobody takes the preview, the sort waits before it begins, and can be stopped meanwhile. It also waits to print its last lines.
- A sort or a check goes on if its progress can't be printed, or isn't taken. The bar is then skipped, and up to about 2 KiB of other lines are kept to show later.
- In the background under `stty tostop`, a sort or a check goes on without its progress. If it's stopped, it exits with 3 and leaves out its last line. The system still suspends it at its preview or at any other last line, and `fg` is then safe.
- The file is synced before the command says that it's sorted, already sorted or stopped.
- If a sort ends early without having tried a write, its last line gives the reason and ends with "Nothing was changed", whatever its exit code.

### Trouble during a sort
- If the disk is too full even to overwrite, as btrfs or ZFS can be, the sort says so and waits for room, however long that takes, and even after a request to stop.
- A write that fails in another way is tried every second for two minutes, even after a request to stop, and the sort says so once. A wait for room doesn't count toward them. If it never works, the sort tries once to write back each other block in memory, and exits with 5.
- The sort watches the file's size, and keeps no checksums. If another program changes that size, the sort writes back the records that still fit, and exits with 5. If it hadn't tried a write yet, it makes none, and exits with 1.
- A sort of a file that's in order still syncs it, and so can meet a failed sync, a removal or a change of size. It then exits with 1.
- A file that's renamed during a sort is sorted under its new name.

### Checks
- A check is refused for a partial record, as a sort is.
- A check needs memory for two records, or for the whole file if that's less, and is refused if it can't have that.
- A check makes the same look at the file's start as a sort, so it reads up to 65,536 bytes a second time.
- A check isn't refused for what only matters to writing: a read-only, busy or sparse file, or `ulimit -f`. It takes no lock, so its answer is about the bytes as it read them.
- A check is refused if a read fails or finds the file cut short, or if the file's size has changed by the time it would say "In order". It's also refused if its answer can't be printed.
