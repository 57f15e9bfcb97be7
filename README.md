# chunker

chunker moves binary files, called *frames*, over a channel that carries only short lines of text, such as a serial console, a paging link or a chat relay. The channel may lose, repeat, reorder or damage lines. `encode` cuts each frame into pieces, and prints a checksummed line for each. `decode` puts the frames together again, saves them, and says what's missing. It works in fixed memory, so it suits a small box that's always on.

## Sending a file
Build the program with `stet release -o out/chunker`, and put out/ on your PATH. This example encodes a file in lines of at most 50 characters. It then decodes two copies of those lines in a random order, and checks the file that's saved.

    $ printf 'Hello from the pump house, valve 3 is open.' > note
    $ chunker encode --line-length 50 note | tee lines
    AAArAAAAAAADbji0vATx0h5IZWxsbyBmcm9tIHRoZY9tyss
    AAArAAAAAQADbji0vATx0h4gcHVtcCBob3VzZSwgdj5CWmE
    AAArAAAAAgADbji0vATx0h5hbHZlIDMgaXMgb3Blbi5gIo+A
    $ cat lines lines | shuf | chunker decode --out frames
    00000-6e38b4bc04f1d21e.bin
    $ cmp note frames/00000-6e38b4bc04f1d21e.bin

The file is named by the frame's id and its checksum. If a line is lost, `decode` saves no part of that frame, and says which piece it lacks.

    $ sed 2d lines | chunker decode --out frames
    chunker: frame 00000-6e38b4bc04f1d21e is missing 1 of 3 pieces: 2

Each unfinished frame waits in a *slot*. There are 64 by default, and one frame more *pushes out* the one that has waited longest for a line.

## What's proved, and what's only tested
These rules are proved for the code that runs, including its fast paths.
- The encoder refuses a frame only if it's over the limits. Otherwise it makes a line for each piece, which is read back as that piece. Its fast base64 equals the version that takes one byte at a time.
- Every line and request fits the length that it's given, with its prefix counted.
- A frame that fits a slot is put together byte for byte once all its pieces arrive, in any order and with any duplicates, unless it's pushed out, which happens only when every slot is taken. This supposes that every undamaged line with its id and checksum is one of its own, and that they were all cut at one length.
- A frame is passed on to be saved only when all its pieces are there and its checksum matches. That doesn't happen twice while it's among the last 65,536 frames that were finished or given up.
- A line that fails its own checksum never changes a slot. With a prefix, only what follows it in a line is read.
- Decoding into the slots never allocates or frees memory, always ends, and can't panic before a count passes 2^56. Saving and reporting do use the heap.
- For each frame that's passed on, either a save is tried or it's reported as dropped. No save begins after a failure that's been noted, or once the time after a signal is up. A frame that's given up causes a warning. These steps to the disk are proved one by one, and not for the threads together.
- `decode` exits with 0 only if every frame that it read an undamaged line of was finished, and no failure was noted in reading or saving.
- The requests of `--ask` name just the missing pieces of the frames that are listed as unfinished, and the whole of those that are remembered as pushed out or wrong, and have no slot. `resend` merges requests without adding or losing a piece, and an answer has only true pieces of its frame.

The proofs take the standard library's checksums, base64 and file calls as given. These things are only tested.
- The commands read their options and input, hand them to the proved code, and print its lines with the prefix.
- The saving threads work together and learn of each other's failures. Each file gets its frame's bytes and name. Tests try that with many orders of the threads, disk faults and a stalled reader.
- After a signal, every frame that was read is named or reported in time. The test with a slow disk is skipped without `strace`.
- The right frame is pushed out, the list of unfinished frames is right, and the reports say the right things at the right times. The other exit codes and `--sync` work as described.
- The `--ask` file is replaced whole and on time, is never the input, and may be the links that are described below.
- `resend` picks the right files and answers, in the right order, and the decoder that asked finishes every frame that's answered.
- The checksums catch a changed, dropped or doubled character, and tell apart a week's worth of frames.
- Decoding keeps pace with the line, even on hostile input, with up to 256 slots.

The memory for the saving threads and for writing requests has only been measured by hand.

## Sending again only what's missing
With `--ask FILE`, `decode` keeps requests in FILE for all that it lacks, and `resend` answers them. A decoder forgets its pieces when it exits, so the second one here is given all the lines that were heard.

    $ printf 'Hello from the pump house, valve 3 is open.' > note
    $ chunker encode -l 50 note | sed 2d > heard
    $ chunker decode --out saved --ask asks -l 50 < heard
    chunker: frame 00000-6e38b4bc04f1d21e is missing 1 of 3 pieces: 2
    $ cat asks
    rAAAAANuOLS8BPHSHgABAAEd2csZ
    $ chunker resend -l 50 note < asks | tee -a heard
    AAArAAAAAQADbji0vATx0h4gcHVtcCBob3VzZSwgdj5CWmE
    $ chunker decode --out saved --ask asks -l 50 < heard
    00000-6e38b4bc04f1d21e.bin
    $ cmp note saved/00000-6e38b4bc04f1d21e.bin
    $ wc -c < asks
    0

To keep a live decoder supplied, leave its input open, and run `resend` once for each round of requests, until there are none. Here a pipe stands for the channel, and the file for the way back.

    $ supply() { while sleep 3 && test -s wanted; do chunker resend -l 50 note < wanted; done; }
    $ send() { chunker encode -l 50 note | sed 2d; supply; }
    $ send | chunker decode --out live --ask wanted --report-every 500ms 2> reports
    00000-6e38b4bc04f1d21e.bin

## Going through a chat relay
If the relay passes on only lines that begin with an address, give both ends that address as `--prefix`. The relay's log can be decoded as it is.

    $ printf 'Hello from the pump house, valve 3 is open.' > note
    $ chunker encode --prefix '@box7 ' note | tee said
    @box7 AAArAAAAAAACbji0vATx0h5IZWxsbyBmcm9tIHRoZSBwdW1wIGiqfY/w
    @box7 AAArAAAAAQACbji0vATx0h5vdXNlLCB2YWx2ZSAzIGlzIG9wZW4utDsGNw
    $ { echo '[11:59] <ann> lunch?'; sed 's/^/[12:00] <bob> /' said; } | tee log
    [11:59] <ann> lunch?
    [12:00] <bob> @box7 AAArAAAAAAACbji0vATx0h5IZWxsbyBmcm9tIHRoZSBwdW1wIGiqfY/w
    [12:00] <bob> @box7 AAArAAAAAQACbji0vATx0h5vdXNlLCB2YWx2ZSAzIGlzIG9wZW4utDsGNw
    $ chunker decode --prefix '@box7 ' --out chat < log
    00000-6e38b4bc04f1d21e.bin
    $ cmp note chat/00000-6e38b4bc04f1d21e.bin

## Commands
Each command exits with 2 for a wrong option, or for input or output that fails. `encode`, `decode` and `resend` share two options.
- `--line-length N`, or `-l N`, limits the lines that they write, counting the line feed and any prefix. It can be from 31 to 65,536. The default is 80, which carries 38 bytes a line with no prefix.
- `--prefix TEXT` goes in front of each line and request that they write, but not of names or reports. They read only what follows the first place where it stands in a line.

**`chunker encode [FILE...]`** prints each file, or standard input, as one frame, in order.
- `--first-id N` is the first frame's id, 0 by default.

**`chunker decode --out FOLDER`** reads standard input, saves each finished frame as ID-CHECKSUM.bin and prints that name. It reports on standard error, and numbers the pieces from 1. It exits with 1 if a frame that it saw an undamaged line of didn't come through.
- `--slots N` frames may be unfinished at once, 64 by default.
- `--slot-size BYTES` is the largest frame, 65,536 by default.
- `--report-every TIME` is how often it looks for frames whose lines have stopped, 10s by default. It also reports at the end of the input, and at a signal.
- `--sync` waits for each frame to reach the disk.
- `--ask FILE` replaces FILE with the requests at the start, at every `--report-every` and at the end. It's empty if nothing is wanted.

**`chunker resend FILE...`** reads requests from standard input to the end, and then prints the answers. It finds each frame among the files by its checksum. It exits with 1 if it skipped or held back an answer.
- `--slots N` answers are printed, 64 by default, and it reports how many more it held back.

**`chunker measure --baud N`** times encoding and decoding on this machine, apart from saving, and exits with 1 if either is slower than the line.

## Limits and cautions
### Frames and lines
- A frame can have up to 65,535 lines and 8 MiB.
- If the channel adds a CR and counts it, ask for a `--line-length` of one less.
- The same bytes with the same id are the same frame, so running `encode` again fills the gaps that it left. To deliver the same bytes a second time, use a new id.
- Senders needn't keep a count of ids, but two different frames with one id have the same checksum about once in 18 billion billion pairs. The later is then dropped as a duplicate or replaces the earlier's file, with no report. At one frame a second, all with id 0, the chance of any such pair is about 1 in 100 million in a week, and 1 in 37,000 in a year.
- Random damage passes a line's checksum about once in 4 billion times. Neither that checksum nor the frame's stops a forger.
- `decode` can't report or ask for a frame whose lines were all lost or damaged. So neither exit code 0 nor an empty `--ask` file means that everything has arrived. Run `encode` again for such a frame.
- Older builds, with a 32-bit checksum, have another format, and each counts the other's lines as damaged. So replace both ends together. The files that they saved are left alone.
- The formats of a line and a request are at the top of src/line.stet and src/request.stet.

### Slots and memory
- Allow a slot for each frame that may be under way. If the lines of too many are mixed together, they can push each other out until most are lost.
- Allow memory for `--slots` times `--slot-size` and about 2 MB of tables, since even a short frame can take up all of its slot. That's set aside at the start, and taken up once it's used. If the system refuses that much, `decode` exits with 102.
- `resend` holds its answers' files in memory, so 64 of the largest take about 550 MB.

### The disk and signals
- Without `--sync`, a power cut can leave the newest files incomplete. With it, a slow disk may not keep pace with many short frames.
- While `decode` has a backlog of input, and without `--sync`, up to three more threads save the frames, in order. They use up to 3 MB, some 40 open files, and hidden folders named .drafts-… in FOLDER. A kill, a power cut or a signal on a slow disk can leave those behind, and they're safe to remove when no decoder is running.
- A link that has a frame's name stops `decode` at that frame, with exit code 2. It isn't followed or replaced.
- At a signal, `decode` reads no more, saves and names what it has read for up to 5 s, and reports the other frames as dropped. Then it lists and asks for the missing pieces, and ends within about 10 s.
- That holds on a disk that takes up to a second to save or remove any one file, the `--ask` file included. Standard error has to take the reports in time, which can be some 4,000 lines. Otherwise it may be killed at 10 s with frames unreported.

### The `--ask` file
- It asks first for the missing pieces of each unfinished frame. Then it asks for the whole of each remembered frame that was pushed out or failed its checksum, unless that has a slot or came through. A frame that's too large for a slot isn't asked for.
- If FILE isn't a plain file or can't be written, `decode` stops.
- If FILE is the same file as standard input, under any name, `decode` exits with 2 before it reads anything. It can't tell where a pipe's bytes come from, so `cat log | chunker decode --ask log …` does replace the log.
- FILE may be a link, but it can't be, or go through, one that stands in FOLDER and leads out of it. `decode` then exits with 2, and says which path to give instead. A few such links, such as one that's reached through another link outside FOLDER, get the runtime's wording about package.stet instead, also with exit code 2.

### Rounds of `resend`
- Open the `--ask` file afresh for each round, since the decoder replaces it. If the requests come back over a channel, end `resend`'s input after each round, since it answers only then.
- Give `resend` only the newest round's requests. Given a whole log each time, it answers the old ones again, and they can fill its slots for good.
- Between rounds, wait for the answers to arrive, and then for one `--report-every`. Sooner than that, you'd be asked for lines that are already on their way.
- Give `resend` a `--line-length` no shorter than `encode` had, and no more `--slots` than the decoder has, so that a round's frames don't push each other out.
- An answer is skipped and reported if its frame's longest line wouldn't fit, or if no file can be cut as asked. It will be asked for until you supply the file or the length that it needs. Lost requests and answers, and those that were held back, are asked for again in the next round.
- If a file can't be read or is over 8 MiB, `resend` exits with 2 and prints no line.

### Prefixes
- TEXT can't be empty, or have a CR or an LF in it. It has to leave at least 31 bytes of `--line-length`, so with `@box7 ` the limit is at least 37. `decode` needs that room only with `--ask`, and what a log adds doesn't count.
- TEXT has to match in case and spaces. A line without it is ignored, and isn't counted as damaged, even if it's one of yours whose prefix was garbled. So with a mistyped TEXT, `decode` and `resend` ignore every line and exit with 0.
- Choose a TEXT that can't turn up in the time or the sender's name, since the line would be read from there, and count as damaged.
- If one log holds both requests and answers, `decode` counts the requests as damaged, and `resend` the pieces. That doesn't change either's exit code.

## Speed
On one x86-64 core, with lines of 80, `measure` shows encoding at 1.5 to 2.5 GB/s and decoding at 1.3 to 2.2. A line at 115,200 baud carries 0.00001 GB/s.

slow/backlog.py times a backlog of 40,000 frames, 367 MB in all, with 256 slots. These figures are from four cores and ext4. `encode` uses all the cores when it has more than 16 files.

| | Time | Peak memory |
|-|-|-|
| Encode from files | 0.6 s | 47 MB, mostly for the 40,000 arguments |
| Decode in order | 0.95 s | 8 MB |
| Decode 200 shuffled frames at a time, with duplicates and damage | 1.4 s | 22 MB |

The slowest input that's known has each short line start a frame and push another out, which can cost a look at every slot. It decodes at about 3 MB/s with 64 slots, 1.3 MB/s with 1,024 and 0.07 MB/s with 65,536. Names can't be chosen to crowd the hash tables, because each run draws its own hash. With `--prefix`, a chat log decodes at 0.9 GB/s, and text that's made to be costly for the search at 100 MB/s.

With `--ask`, each report also writes out all the requests, in about 1 MB of memory. That takes some 30 ms for 65,536 lost frames, and 0.15 s for the most that 64 slots can lack.
