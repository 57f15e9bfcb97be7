# Notes

## Open questions
- **What should happen when more frames are unfinished than there are slots?** The spec asks both for any order and for a fixed number of slots, and no decoder of a stream can give both. Here the frame that has gone longest without a line is given up and reported, and sending it again in full recovers it. `--slots` raises the number.
- **How late can a duplicate be?** Fixed memory can't remember every frame. The decoder remembers the last 65,536 that it released or lost, which is as many as one run of `encode` can send. It forgets them when it's restarted.
- **Does the length limit count the line's ending?** Here it counts the line feed, so a line fits under either reading.

## Rules that must always hold
1. Every line that `encode` prints, header included, fits the length limit.
2. Decoding those lines in any order, with any duplicates, gives back each frame once and byte for byte, within the two limits above.
3. A frame is released only when all of its pieces are there and its checksum matches.
4. A line that fails its own checksum never changes a slot.
5. A frame that didn't get through is never dropped in silence, if any good line of it arrived.
6. Nothing that comes down the line can crash the decoder or make its memory grow.
7. Decoding keeps pace with the line.
