# Notes

## Open questions about the spec
- Whether a file begins as text is decided afresh on each run. A sort that ends at a bad line may have moved a record with a control byte into the first 65,536 bytes. The next run then doesn't take the file for text, and won't notice that line if it hasn't been mended. Should a few control bytes, such as a form feed, count as text?
- In the background under `stty tostop`, a sort or a check that's stopped exits with 3 and leaves out its last line, since printing it would keep the job suspended after `kill %1`. Would you rather it waited for `fg`?

## Rules that must always hold
1. When the sort ends, my file has the same records as before, each exactly once, in the order of my keys.
2. If I ask it to stop, my file still has every record exactly once.
3. My file never grows, and no other file is made.
4. If the block map and the buffers won't fit in memory, I get a refusal and no crash, before anything has changed.
5. A preview changes nothing, and the sort never moves more data than the preview said.
6. If the disk fails, I'm told truthfully whether my records are all there.
7. Without `--binary`, a sort never cuts apart a line of a file that begins as text. If the records would cut its first lines apart, it's never changed.
8. The sort never plans for more than this process's own memory limit allows.
9. No key changes a byte of any record, even if I stop the sort.
10. `--check` says "In order" of just the files that are.
11. A check never changes my file.
12. A sort never writes to a file that's already in order, even if I stop it.
13. A sort says "already sorted" of just the files that were in order when it began.
14. It says "Nothing was changed" only if that's true, and warns of damage only if it tried to write.
15. Keeping my records never depends on anyone reading the progress.

## Other rules that a user would notice
- A file whose size isn't a whole number of records is refused, and so is anything but a regular file.
- The look for cut lines comes after that check, and before the one on memory. If a read fails during it, or finds the file cut short, the sort is refused. The preview's figures leave the look out.
- A sort finds a later bad line as it reads the pieces, and writes nothing of that line's piece. A check that meets a record that's both out of order and without its line feed exits with 7.
- A file is refused as busy if another sort has it, or if the system can tell that another program has it open to write. It can't for another user's file, a network disk or the name /dev/stdin. Keeping other programs away after that is the user's job: the sort only watches the file's size, and keeps no checksums.
- A sort is refused if the file is replaced just as it's being opened.
- A file that's renamed during a sort is sorted under its new name.
- A sparse or compressed file is refused if the disk has no room for its full size. So is a file that's larger than `ulimit -f`.
- Under `ulimit -v` or `-d`, a plan takes at most half of what the limit has beyond 66 MiB, but 896 KiB is always allowed. If no plan is that small, the sort is refused.
- `--memory` is a ceiling: the sort never plans for more than what's free, or than the process's own limit, less 8 MiB. If the system won't say what's free, `--memory` is required, and the process's limit still applies.
- The block size is chosen for a spinning disk, so the sort may make an extra pass to save seeks.
- If the preview can't be printed, the sort is refused. If nobody takes it, the sort waits before it begins, and can be stopped meanwhile. If the progress can't be printed, the sort goes on.
- While nothing takes the progress, the bar is skipped, and up to about 2 KiB of other lines are kept to show later. The same goes for a check.
- Every signal that would end the program asks for a stop, and repeating one doesn't hurry it. The exceptions can't be caught: SIGKILL, and those that report a crash, such as SIGABRT. They lose the records in memory, as a power cut or a hard `ulimit -t` does, and the owner accepts that. Under `nohup`, SIGHUP is ignored. Once it has tried a write, a signal that comes after the last read is ignored, and the sort finishes. A sort of a file that's in order obeys one until it has synced.
- A stop may change the order of records with equal keys, and the next run keeps the order that it finds.
- If the disk is too full even to overwrite, as btrfs or ZFS can be, the sort says so and waits for room, however long that takes, and even after a request to stop.
- A write that fails in another way is tried every second for two minutes, even after a request to stop, and the sort says so once. A wait for room doesn't count toward them. If it never works, the sort tries once to write back each other block in memory, and exits with 5.
- If another program changes the file's size, the sort writes back the records that still fit, and exits with 5. If it hadn't tried a write yet, it makes none, and exits with 1.
- The file is synced before the command says that it's sorted, already sorted or stopped.
- A sort finds out whether the file is in order as it reads the pieces, under "Sorting pieces", so it reads no more than the preview said. That stage writes nothing before the first piece that has a record out of place.
- A sort of a file that's in order still syncs it, and so can meet a failed sync, a removal or a change of size. It then exits with 1.
- A key's START and SIZE are plain digits, and its words are in lower case.
- Only the space, byte 32, may surround a number. A key that takes in a tab or the line's ending has no number.
- The lines about missing numbers come in the order of the keys, and before the line that says the file is sorted, or already sorted. There are none after a stop, a failure, a bad line, a preview or "Not in order".
- A check needs memory for two records, or for the whole file if that's less, and is refused if it can't have that.
- A check makes the same look for cut lines as a sort, so it reads up to 65,536 bytes a second time.
- A check isn't refused for what only matters to writing: a busy or sparse file, or `ulimit -f`. It takes no lock, so its answer is about the bytes as it read them.
- A check is refused if it finds the file cut short, or if the file's size has changed by the time it would say "In order". It's also refused if its answer can't be printed.
- The signals that stop a sort stop a check too, which then prints no answer. One that comes after its last read is ignored.
