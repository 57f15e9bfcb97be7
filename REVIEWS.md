# Reviews
The four bugs below have since been dealt with, and README.md and NOTES.md say what holds today.

## 2027-01-07, after `--prefix`
One small bug. No wrong byte, frame dropped in silence or panic was found, apart from the gaps below.

**Tried, in the built program**
- 500 random runs against a separate model, with chat text, loss, damage, duplicates, two cuts and 1 to 200 slots. Files, names, requests, damaged counts and exit codes all agreed, and a round of `resend` finished every frame that it answered.
- Some 70 odd prefixes through a full round, such as `--`, `--help`, a space, `AA` and bytes that aren't UTF-8. Also lines sent inside a frame, and one address inside another.
- Folders and `--ask` files that are links or are replaced meanwhile, a log cut short, two decoders on one folder, a terminal that hangs up, slow and non-blocking pipes, signals during a backlog, and a kill and a restart.
- Rounds with 8 MiB frames, and requests and answers for 65,536 frames, each in under a second.

### Bug: a frame that's lost a second time can be forgotten a few frames later
It takes a decoder that has handled nearly 65,536 frames since the first loss, which is 18 hours at one a second.

    printf ok > t; printf %060d 1 > x; printf %060d 2 > y
    { chunker encode x | head -1; chunker encode y               # x is pushed out
      chunker encode $(yes t | head -65530)
      chunker encode x | head -1; chunker encode --first-id 1 y  # x is pushed out again
      chunker encode --first-id 65530 t t t t t t
    } > log
    chunker decode --slots 1 --out a --ask asks < log > /dev/null; wc -c < asks
    { cat log; chunker encode x; } | chunker decode --slots 1 --out b > /dev/null; echo $?

- **Right answer:** `asks` has a request for the whole of x, and the second run exits with 0. NOTES.md says that the decoder "remembers the last 65,536 frames that it released or lost", and only 7 frames came after x's last loss. By rule 10 such a frame is asked for, and if it then comes through, it doesn't make the exit code 1.
- **What it did:** it reported both losses, but left `asks` empty, so a sender that goes by the requests stops without x. The second run saved every frame, and exited with 1. Without the first `chunker encode x | head -1`, both answers are right.

### For the owner to decide
Each of these was seen, and could be meant.
1. **`resend` never gets further if it's given the whole chat log each round.** With 100 frames that each lost a line, and the default slots, 64 came through in the first round. In every later round it answered the same 64 old requests, and held back the other 36. Given only the newest requests, it finished in two rounds. README.md says to run it once for each round, but also that a log can be read as it is, and to go on when answers are held back. Should it warn against old requests?
2. **A short frame can vanish with exit code 0.** If its only line has a garbled prefix, such as `@bux7 `, nothing is printed at all. If the prefix also stands earlier in the line, the only sign is "dropped 1 damaged line". A mistyped `--prefix` likewise ignores every line. The ticket asks for this, but a note when no line had the prefix would catch the last case.
3. **A frame that couldn't be saved isn't asked for.** `decode` reports it and exits with 2, but leaves the `--ask` file empty, so the sender sees nothing wrong.
4. **`--ask` replaces any plain file, even the log that's being read.** `decode --out a --ask log < log` decodes the log and leaves it empty, with exit code 0.
5. **A link that has a frame's name stops `decode`** with "access is denied" and exit code 2. Nothing is overwritten. NOTES.md's "A link counts as what it leads to" holds for `--ask` and for the folder, but not here.

## 2027-01-07, a second look: slow disks, faults and the command line
Three new bugs, of which the first loses frames without a report. No wrong byte was found. The bug above is still open.

**Tried, in the built program**
- Some 120 runs with file calls made to fail by `strace`, as on a full, read-only or failing disk. Every file was right and in order, and every frame that was read was saved or reported. Also slow disks with a signal, the order of `--sync`'s calls, and limits on open files, file size, threads and cores.
- A live decoder through 3,000 backlogs, with steady memory, threads and open files. Also the timing of stall reports, `nohup`, a stop and a continue, and an `--ask` file that's locked or keeps being moved away.
- Sockets, both ends of a terminal, closed streams, pipes that stall for five minutes, and files in /proc and /sys.
- Some 40 odd paths, the edges of the options, `measure`, umasks and groups, the largest frame and one byte more at eight line lengths, and README.md's `stet release` command.

### Bug 1: on a slow disk, a signal during a backlog loses thousands of frames with no report
It takes a disk that needs 20 to 50 ms or more for each file, as a busy SD card or a network folder can. Here `strace` adds 100 ms to each rename, and `timeout` sends SIGTERM after a second.

    printf x > x; printf %060d 1 > y
    { chunker encode y | head -1; chunker encode $(yes x | head -20000); } > log
    { strace -f -o /dev/null -e inject=renameat,renameat2:delay_enter=100ms \
        timeout 1 chunker decode --out a --ask asks > names 2> errors
      wc -l; } < log                 # the lines that it left unread
    ls a | wc -l; grep -c 'dropped\|missing' errors; wc -c < asks

- **Right answer:** each frame that it read is saved or reported as dropped, y is reported as missing a piece, and `asks` asks for that piece. NOTES.md says that "if the disk or the reader of its names holds it up longer, it reports the frames that are left as dropped", and rules 5 and 10 apply too.
- **What it did:** it read 4,225 of the short frames, saved about 110, and reported none of the other 4,100 or y. After 10 s it printed "stopped: the grace period after a signal ran out" and a list of waits, and ended by the signal. `asks` was empty, and nine .drafts-… folders were left.
- The same happened with 50 ms for each rename or each write, and with 20 ms for each write under `STET_CORES=1`. With 20 ms for each rename, or with `--sync` and 100 ms, every frame was accounted for.

### Bug 2: `--ask` can't be a link that stands in the `--out` folder and leads out of it

    printf ok | chunker encode > lines
    mkdir frames spool; touch spool/asks; ln -s ../spool/asks frames/asks
    chunker decode --out frames --ask frames/asks < lines; echo $?

- **Right answer:** it saves the frame, and exits with 0. NOTES.md says that "`--ask` may name a link to a plain file", and that FILE's folder "may be the one that `--out` makes".
- **What it did:** it saved nothing, and exited with 2, with "access is denied" and advice to edit package.stet. With `--out .` that happens to any such link in the current folder, even one to FILE's folder. A link that stands elsewhere, or stays inside the folder, works.

### Bug 3: `measure` has the wrong exit code when its output fails
`chunker measure > /dev/full` exits with 101. README.md says that each command exits with 2 for output that fails, as `encode` and `resend` do there.

### For the owner to decide
Each of these was seen, and could be meant.
1. **After a signal, up to 64 frames can be saved but neither named nor reported, though nothing is wrong with the output.** With `delay_enter=2ms` in bug 1, it saved 2,816 frames and printed 2,752 names to a plain file. It then said `"standard output": it was stopped`. A program that goes by the names never hears of the rest. NOTES.md allows this "if printing fails", but here only the disk was slow.
2. **A short frame can take up far more of its slot's memory than its size.** With `--slots 65536`, 65,536 unfinished frames of 60 bytes took 4.1 GB, against 27 MB with `--slot-size 100` as well. So a small box can start with generous options, and run short only once lines are lost. README.md says that slots "take up memory once they're used". Should it say to allow for all of them in full?
