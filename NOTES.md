# Notes

## Open questions
None.

## Rules that must always hold
1. Every line that `encode` or `resend` prints, and every request, fits its length limit, prefix and header included.
2. Decoding the encoder's lines with the same prefix, in any order, with any duplicates, gives back each frame once and byte for byte. That's within the limits on slots and on what's remembered, and apart from two frames with one id and checksum.
3. A frame is released only when all of its pieces are there and its checksum matches.
4. Only a good line can change a slot or an answer. It has the prefix, if there is one, and passes its own checksum, which no line of the old format does. A line without the prefix isn't even counted as damaged.
5. A frame that didn't get through is never dropped in silence, if any good line of it arrived. The exception is one with another frame's id and checksum. After a signal, this holds so long as the output is being read and the disk is no slower than README.md allows.
6. Nothing that comes down the line can crash the decoder or make its memory grow past a fixed size.
7. Decoding keeps pace with the line.
8. Two frames that differ in id, or in any bit of their checksums, are never taken for one, and neither replaces the other's file.
9. Until it exits, the decoder remembers the last 65,536 frames that it released or lost, and drops a duplicate only of those. Each counts once, from the last time that it was released, was pushed out or failed its checksum. One that's too large counts from its report.
10. The requests in the `--ask` file name exactly what README.md says that it asks for. A reader never sees that file half written, and it never replaces `decode`'s input.
11. Requests get the same answers in any order, with any duplicates. Given those as printed, barring forgery, the decoder that asked finishes every frame that's answered.
12. `resend` prints only true pieces of the frame that they name, even if a file changes meanwhile.

## Other rules that a user would notice
### Lines and prefixes
- CR, LF or both may end a line. Blank lines and the spaces around a line are ignored, and any other text counts as a damaged line. Those are counted in the reports, but don't by themselves change the exit code.
- A line of more than 65,536 characters is damaged. With `--prefix`, only those after it count.
- The last line needs no ending. It's taken when `decode` stops reading, whether at the end of the input, a signal or a failure. If that cuts it short, it counts as damaged.
- A prefix may start with a dash, and needn't be UTF-8. One that leaves too little of the limit is refused before anything is read or written, even if there would have been no line to write.

### Encoding
- An empty file is a frame, and takes one line.
- `encode` refuses a run whose ids would go past 65,535. It stops at the first file that it can't send, and the frames before that have been printed whole.
- It may read a regular file before the earlier ones have been printed. It opens a pipe or a device only in its turn.

### Putting frames together
- A frame that was pushed out is reported, and starts again at its next line. If it then comes through, it doesn't make the exit code 1, so long as its loss is still remembered.
- A stalled frame is reported one to two periods after its last line, and once for each stall. It keeps its slot.
- A frame that's too large for a slot is reported once, with the slot size that it needs.
- If two good lines disagree about a piece, the first is kept. If the frame's checksum then fails, all its pieces are dropped, so that it can be sent again.
- Lines of different lengths for one frame don't combine. Each such cut takes a slot, and the first to finish frees them all.

### Saving
- A frame's name has 5 decimal digits and 16 in lower-case hex, with leading zeros, in reports as in its file's name.
- `decode` makes the folder if it's missing at the start, and replaces a file that has a frame's name. A file appears whole or not at all, and files appear in the order that their frames were finished.
- A read of 32 KiB or more starts a backlog, which lasts until 10 to 20 ms pass without one. During it, a frame may wait 10 ms to be saved, and names are printed up to 64 at a time, after their files are in place. So if printing fails with no signal, up to 64 frames are saved but not named.

### Failures and signals
- `decode` stops if it can't save a frame or print its name, which in a backlog may be some 2 MB of frames later. It saves and names nothing after the frame that failed, decodes the rest of what it has read, reports each later frame that it finishes as dropped, and lists the missing pieces.
- After a signal, a save or a print that has begun gets at least 2 s. A frame that was saved, but whose name couldn't be printed, is reported as that. Reports that come after the first 5 s are printed in batches. A second Ctrl-C ends `decode` at once.
- Input that `decode` hasn't read when a signal or a failure stops it is left unread, and isn't reported.
- A report that standard error refuses is lost, and doesn't change the exit code. If nobody reads standard error, `decode` waits for it, and a signal then ends it as a kill would.

### The `--ask` file
- If FILE is a link, the link stays. FILE's folder has to exist and be writable, though it may be the one that `--out` makes.
- FILE is replaced even if nothing has changed, and the next period starts once it's written. It's synced only with `--sync`.
- If FILE can't be written, or comes to be the same file as standard input, `decode` stops at that report with exit code 2. It still saves what it has read, and makes its last report.
- A frame that came through but couldn't be saved isn't asked for.
- Lines with one name may disagree about their frame's size. If one is too large for a slot and another's frame is pushed out or fails its checksum, the frame is asked for.

### Answering
- `resend` reads each FILE once, after the last request, so a FILE may be a pipe. It takes the id and the cut from the request.
- Requests for one cut of a frame merge into one answer, which has each wanted piece once, in order. A request's runs may touch, as 0-0 and 1-1 do. A request for the whole frame overrides those with the same id and checksum, and gets the lines of `encode`.
- Answers of pieces come first, and then whole frames. Each group goes by the order of the files, then by id, then by count of pieces. Identical files count as the first.
- An answer that has to be skipped doesn't count toward `--slots N`, and is reported as skipped even if it comes after the first N.
- A whole frame that would take more than 65,535 lines is skipped, and the report gives the shortest length that would do. A reported length may be over 65,536, since it counts the prefix, and may be for a cut that `encode` couldn't have made.
