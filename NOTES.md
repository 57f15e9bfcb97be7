# Notes

## Open questions
None.

## Rules that must always hold
1. Every line that `encode` prints, prefix and header included, fits the length limit.
2. Decoding those lines with the same prefix, in any order, with any duplicates, gives back each frame once and byte for byte, within the limits on slots and late duplicates below, and apart from the chance of two frames with one id and checksum that README.md gives.
3. A frame is released only when all of its pieces are there and its checksum matches.
4. A line that fails its own checksum never changes a slot.
5. A frame that didn't get through is never dropped in silence, if any good line of it arrived, with the prefix if there is one. The exception is one with another frame's id and checksum.
6. Nothing that comes down the line can crash the decoder or make its memory grow past a fixed size.
7. Decoding keeps pace with the line.
8. Two frames that differ in id, or in any bit of their checksums, are never taken for one, and neither replaces the other's file.
9. A line of the old format, with a 32-bit checksum and a CRC that isn't inverted, never changes a slot.
10. The requests in `decode --ask FILE` name exactly what's missing: the pieces that each unfinished cut lacks, and each remembered frame that was pushed out or failed its checksum, unless it has a slot or came through. A reader never sees FILE half written.
11. Requests get the same answers in any order, with any duplicates. Given those as printed, barring forgery, the decoder that asked finishes every frame that's answered.
12. `resend` prints only true pieces of the frame that they name, even if a file changes meanwhile.
13. Every request and every answer's line fits its length limit, prefix included.
14. With `--prefix`, a line without it never changes a slot or an answer, and isn't counted as damaged.
15. After a signal, every frame that `decode` had read is named or reported, so long as its output is being read and the disk is no slower than README.md allows.
16. A frame that's among the last 65,536 released or lost is remembered.
17. `decode` never replaces its input with its requests.

## Other rules that a user would notice
- The length limit counts a line's line feed.
- A prefix that leaves too little of the limit gives exit code 2 before anything is read or written, even if there would have been no line to write.
- A prefix may start with a dash, and needn't be UTF-8.
- An empty file is a frame, and takes one line.
- `encode` stops at the first file that it can't send. The frames before it have been printed whole.
- `encode` may read a regular file before the earlier ones have been printed. It opens a pipe or a device only in its turn.
- `encode` refuses a run whose ids would go past 65,535.
- `decode` takes CR, LF or both as a line's ending. It ignores blank lines and the spaces around a line. Any other text counts as a damaged line.
- The last line needs no ending. It's taken when `decode` stops reading, whether at the end of the input, a signal or a failure. If that cuts it short, it counts as damaged.
- Damaged lines are counted in the reports, but don't by themselves make the exit code 1.
- When more frames are unfinished than there are slots, the one that has gone longest without a line is given up and reported. Sending it again recovers it once there's room. It starts again at its next line and pushes out another, so one frame too many can cost most of them.
- The decoder remembers the last 65,536 frames that it released or lost, and drops a duplicate only of those. It forgets them when it's restarted. Each frame counts once, from the last time that it was released, was pushed out or failed its checksum. One that's too large counts from its report.
- A frame that was given up, and later comes through in full, doesn't make the exit code 1 either, so long as its loss is still remembered.
- A stalled frame is reported one to two periods after its last line, and once for each stall. It keeps its slot.
- A frame that's too large for a slot is reported once, with the slot size that it needs.
- If two good lines disagree about a piece, the first is kept. If the frame's checksum then fails, all its pieces are dropped, so that it can be sent again.
- Lines of different lengths for one frame don't combine. Each cut takes a slot, and the first to finish frees them all.
- `decode` makes the folder if it's missing at the start, and replaces a file that has a frame's name. It stops if it can't save a frame or print its name.
- When a save fails during a backlog, `decode` stops up to some 2 MB of frames later. It saves and names nothing after the frame that failed, decodes the rest of what it has read, reports each later frame that it finishes as dropped, and lists the missing pieces as they stood when it stopped reading.
- After a signal, a save or a print that has begun gets at least 2 s. A frame that was saved, but whose name couldn't be printed, is reported as that. Reports that come after the first 5 s are printed in batches. A second Ctrl-C ends `decode` at once.
- Input that `decode` hasn't read when a signal or a failure stops it is left unread, and isn't reported. A report that standard error refuses is lost, and doesn't change the exit code.
- If nobody reads standard error, `decode` waits for it. A signal then ends it as a kill would, so frames that it has read may be neither saved nor reported.
- A frame's file appears whole or not at all, and files appear in the order that their frames were finished.
- A read of 32 KiB or more starts a backlog, which lasts until 10 to 20 ms pass without one. During it, a frame may wait 10 ms to be saved, and names are printed up to 64 at a time, after their files are in place. So if printing fails with no signal, up to 64 frames are saved but not named.
- A line that starts a frame may cost a look at every slot, so decoding is slower with very many slots.
- A frame's printed name is its file's name within the folder. Its hex digits are in lower case, with leading zeros, there and in reports.
- Files that the old format left in the folder, under names with 8 hex digits, are left alone.
- A link counts as what it leads to, so `--ask` may name a link to a plain file, and the link stays. README.md gives the one exception. FILE's folder has to exist and be writable, though it may be the one that `--out` makes.
- If FILE comes to be the same file as standard input while `decode` runs, it stops with exit code 2 at the next report, and leaves the file alone.
- FILE is replaced at every report, even if nothing has changed. The next period starts once it's written. It's synced only with `--sync`.
- If FILE can't be written, `decode` still saves what it has read and makes its last report.
- A frame that came through but couldn't be saved isn't asked for.
- Lines with one name may disagree about their frame's size. If one is too large for a slot and another's frame is pushed out or fails its checksum, the frame is asked for.
- `decode --line-length` limits only the requests, and not the lines that it reads.
- A request's runs may touch, as 0-0 and 1-1 do. A line of more than 65,536 characters is damaged, for `resend` as for `decode`. With `--prefix`, only those after it count, and any number may come before it.
- `resend` reads each FILE once, after the last request, and answers from what it read. So a FILE may be a pipe.
- A request for a whole frame overrides only those with the same id as well as the same checksum.
- A whole frame that would take more than 65,535 lines is skipped, and the report gives the shortest length that would do. For a cut that `encode` couldn't have made, the length that's reported may be over 65,536. A reported length counts the prefix, which can take it over that too.
- An answer that has to be skipped is reported as that, and not as held back, even if it comes after the first `--slots N`.
