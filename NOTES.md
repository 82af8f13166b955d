# Notes

## Open questions about the spec
- **A power cut or a `kill -9` in the middle of a sort loses records.** The spec promises them after a *requested* stop only, and allows no extra disk, so there's nowhere to keep a journal. Records that are in memory at that moment have no other copy.
- **The spec doesn't say how records are ordered.** They're compared as unsigned bytes, over the whole record or over one range of it that the user names.

## Rules that must always hold
1. When the sort ends, my file has the same records as before, each exactly once, in order.
2. If I ask it to stop, my file still has every record exactly once.
3. My file never grows, and no other file is made.
4. If the block map and the buffers won't fit in memory, I'm refused before anything has changed.
5. A preview changes nothing, and the sort never moves more data than the preview said.
6. If the disk fails, I'm told truthfully whether my records are all there.
