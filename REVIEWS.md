# Reviews

## 2027-01-07, after `--prefix`
One small bug. No wrong byte, frame dropped in silence or panic was found, apart from the gaps below.

**Tried, in the built program**
- 500 random runs against a separate model, with chat text, loss, damage, duplicates, two cuts and 1 to 200 slots. Files, names, requests, damaged counts and exit codes all agreed, and a round of `resend` finished every frame that it answered.
- Some 70 odd prefixes through a full round, such as `--`, `--help`, a space, `AA` and bytes that aren't UTF-8. Also lines sent inside a frame, and one address inside another.
- Folders and `--ask` files that are links or are replaced meanwhile, a log cut short, two decoders on one folder, a terminal that hangs up, slow and non-blocking pipes, signals during a backlog, and a kill and a restart.
- Rounds with 8 MiB frames, and requests and answers for 65,536 frames, each in under a second.

### Bug: a frame that's lost a second time can be forgotten a few frames later
It takes a decoder that has handled nearly 65,536 frames since the first loss, which is 18 hours at one a second.

    printf ok > t; printf %060d 1 > x; printf %060d 2 > y
    { chunker encode x | head -1; chunker encode y               # x is pushed out
      chunker encode $(yes t | head -65530)
      chunker encode x | head -1; chunker encode --first-id 1 y  # x is pushed out again
      chunker encode --first-id 65530 t t t t t t
    } > log
    chunker decode --slots 1 --out a --ask asks < log > /dev/null; wc -c < asks
    { cat log; chunker encode x; } | chunker decode --slots 1 --out b > /dev/null; echo $?

- **Right answer:** `asks` has a request for the whole of x, and the second run exits with 0. NOTES.md says that the decoder "remembers the last 65,536 frames that it released or lost", and only 7 frames came after x's last loss. By rule 10 such a frame is asked for, and if it then comes through, it doesn't make the exit code 1.
- **What it did:** it reported both losses, but left `asks` empty, so a sender that goes by the requests stops without x. The second run saved every frame, and exited with 1. Without the first `chunker encode x | head -1`, both answers are right.

### For the owner to decide
Each of these was seen, and could be meant.
1. **`resend` never gets further if it's given the whole chat log each round.** With 100 frames that each lost a line, and the default slots, 64 came through in the first round. In every later round it answered the same 64 old requests, and held back the other 36. Given only the newest requests, it finished in two rounds. README.md says to run it once for each round, but also that a log can be read as it is, and to go on when answers are held back. Should it warn against old requests?
2. **A short frame can vanish with exit code 0.** If its only line has a garbled prefix, such as `@bux7 `, nothing is printed at all. If the prefix also stands earlier in the line, the only sign is "dropped 1 damaged line". A mistyped `--prefix` likewise ignores every line. The ticket asks for this, but a note when no line had the prefix would catch the last case.
3. **A frame that couldn't be saved isn't asked for.** `decode` reports it and exits with 2, but leaves the `--ask` file empty, so the sender sees nothing wrong.
4. **`--ask` replaces any plain file, even the log that's being read.** `decode --out a --ask log < log` decodes the log and leaves it empty, with exit code 0.
5. **A link that has a frame's name stops `decode`** with "access is denied" and exit code 2. Nothing is overwritten. NOTES.md's "A link counts as what it leads to" holds for `--ask` and for the folder, but not here.
