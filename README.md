# chunker

Moves binary frames over a channel that carries only short lines of text, such as a serial console, a paging link or a chat relay. `encode` cuts each frame into checksummed lines. `decode` takes them in any order, drops duplicates and damaged lines, and puts each frame together in one of a fixed number of slots. It can ask for what it lacks, and `resend` sends just that.

Build it with `stet release -o out/chunker`, and put out/ on your PATH.

    $ printf 'Hello from the pump house, valve 3 is open.' > note
    $ chunker encode --line-length 50 note | tee lines
    AAArAAAAAAADbji0vATx0h5IZWxsbyBmcm9tIHRoZY9tyss
    AAArAAAAAQADbji0vATx0h4gcHVtcCBob3VzZSwgdj5CWmE
    AAArAAAAAgADbji0vATx0h5hbHZlIDMgaXMgb3Blbi5gIo+A
    $ cat lines lines | shuf | chunker decode --out frames
    00000-6e38b4bc04f1d21e.bin
    $ cmp note frames/00000-6e38b4bc04f1d21e.bin
    $ sed 2d lines | chunker decode --out frames
    chunker: frame 00000-6e38b4bc04f1d21e is missing 1 of 3 pieces: 2

## Sending again only what's missing
Here is a full round, in which the second line is lost. A decoder forgets its pieces when it exits, so the second one is given all the lines that were heard.

    $ printf 'Hello from the pump house, valve 3 is open.' > note
    $ chunker encode -l 50 note | sed 2d > heard
    $ chunker decode --out saved --ask asks -l 50 < heard
    chunker: frame 00000-6e38b4bc04f1d21e is missing 1 of 3 pieces: 2
    $ cat asks
    rAAAAANuOLS8BPHSHgABAAEd2csZ
    $ chunker resend -l 50 note < asks | tee -a heard
    AAArAAAAAQADbji0vATx0h4gcHVtcCBob3VzZSwgdj5CWmE
    $ chunker decode --out saved --ask asks -l 50 < heard
    00000-6e38b4bc04f1d21e.bin
    $ cmp note saved/00000-6e38b4bc04f1d21e.bin
    $ wc -c < asks
    0

To keep a live decoder supplied, leave its input open, and run `resend` once for each round of requests, until there are none. Here a pipe stands for the channel, and the file for the way back.

    $ supply() { while sleep 3 && test -s wanted; do chunker resend -l 50 note < wanted; done; }
    $ send() { chunker encode -l 50 note | sed 2d; supply; }
    $ send | chunker decode --out live --ask wanted --report-every 500ms 2> reports
    00000-6e38b4bc04f1d21e.bin

- Open the file afresh for each round, since the decoder replaces it. If the requests come back over a channel, end `resend`'s input after each round, since it answers only then.
- Give `resend` only the newest round's requests. Given a whole log each time, it answers the old ones again, and they can fill its slots for good.
- Between rounds, wait for the answers to arrive, and then for one `--report-every`. Sooner than that, you'd be asked for lines that are already on their way.
- Lost requests and answers are asked for again in the next round. Go on if `resend` exits with 1 for answers that it held back. One that it skipped will be asked for until you supply the file or the length that it needs.
- Give `resend` a `--line-length` no shorter than `encode` had, and no more `--slots` than the decoder has, so that a round's frames don't push each other out when lines are lost.
- The decoder can't ask for a frame whose lines were all lost, so an empty file doesn't mean that everything has arrived. Run `encode` again for such a frame.

## Going through a chat relay
If the relay passes on only lines that begin with an address, give both ends that address as `--prefix`. The relay's log can be decoded as it is.

    $ printf 'Hello from the pump house, valve 3 is open.' > note
    $ chunker encode --prefix '@box7 ' note | tee said
    @box7 AAArAAAAAAACbji0vATx0h5IZWxsbyBmcm9tIHRoZSBwdW1wIGiqfY/w
    @box7 AAArAAAAAQACbji0vATx0h5vdXNlLCB2YWx2ZSAzIGlzIG9wZW4utDsGNw
    $ { echo '[11:59] <ann> lunch?'; sed 's/^/[12:00] <bob> /' said; } | tee log
    [11:59] <ann> lunch?
    [12:00] <bob> @box7 AAArAAAAAAACbji0vATx0h5IZWxsbyBmcm9tIHRoZSBwdW1wIGiqfY/w
    [12:00] <bob> @box7 AAArAAAAAQACbji0vATx0h5vdXNlLCB2YWx2ZSAzIGlzIG9wZW4utDsGNw
    $ chunker decode --prefix '@box7 ' --out chat < log
    00000-6e38b4bc04f1d21e.bin
    $ cmp note chat/00000-6e38b4bc04f1d21e.bin

`encode`, `decode` and `resend` all take `--prefix TEXT`. TEXT can't be empty, or have a CR or an LF in it.
- Each line of `encode` or `resend`, and each request in the `--ask` file, is TEXT and then at once the base64. Names and reports get no prefix.
- TEXT's bytes count toward `--line-length`, and have to leave at least 31. So a line carries less, and with `@box7 ` the limit is at least 37. What the log adds doesn't count. `decode` needs that room only with `--ask`.
- `decode` and `resend` read what follows the first place where TEXT stands in a line, matching case and spaces. A line without TEXT is ignored, and isn't counted as damaged, even if it's one of yours whose prefix was garbled. So with a mistyped TEXT, they ignore every line and exit with 0.
- Choose a TEXT that can't turn up in the time or the sender's name, since the line would be read from there, and count as damaged.
- Requests and answers have the same prefix. If one log holds both, `decode` counts the requests as damaged, and `resend` the pieces, which does no harm.

## Commands

**`chunker encode [FILE...]`** prints each file, or standard input, as one frame.
- `--line-length N` is the limit, from 31 to 65,536, and counts the line feed and any prefix. It's 80 by default, which carries 38 bytes a line with no prefix. If the channel adds a CR and counts it, ask for one less.
- `--first-id N` is the first frame's id, 0 by default. The same bytes with the same id are the same frame, so running a command again fills the gaps that it left. To deliver the same bytes a second time, use a new id.
- A frame is known by its id and its 64-bit checksum, so senders needn't keep a count of ids. Two different frames with one id have the same checksum about once in 18 billion billion pairs. If they do, the later is dropped as a duplicate or replaces the earlier's file, with no report. At one frame a second, all with id 0, the chance of any such pair is about 1 in 100 million in a week, and 1 in 37,000 in a year. That's for accidents: a forger can make a pair.
- Given more than 16 files, it encodes them on all cores, and prints them in order.
- A frame can have up to 65,535 lines and 8 MiB. The format of a line is at the top of src/line.stet.
- Builds with a 32-bit checksum have another format, and each counts the other's lines as damaged. So replace both ends together.

**`chunker decode --out FOLDER`** reads standard input, saves each finished frame as ID-CHECKSUM.bin and prints that name, which has 5 decimal digits and 16 in hex. It reports on standard error, and numbers the pieces from 1, in the order of the frame's lines.
- `--slots N` frames may be unfinished at once, 64 by default. One more pushes out the frame that has waited longest for a line. If their lines are mixed together, that can go on until most are lost, so allow a slot for each frame that may be under way.
- `--slot-size BYTES` is the largest frame, 65,536 by default. The slots and about 2 MB of tables are set aside at the start, and take up memory once they're used. Allow memory for every slot in full, which is `--slots` times `--slot-size`, since even a short frame can take up all of its slot. If the system refuses that much, it exits with 102.
- `--report-every TIME` is how often it looks for frames whose lines have stopped, 10s by default. It also reports at the end of the input, and when a signal stops it.
- `--sync` waits for each frame to reach the disk. Without it, decoding is faster, but a power cut can leave the newest files incomplete. With it, a slow disk may not keep pace with many short frames.
- `--ask FILE` keeps the requests for all that's still wanted in FILE, which is empty if nothing is. It's replaced whole at the start, every `--report-every` and with the last report. First come the missing pieces of each unfinished frame. Then each remembered frame that was pushed out or failed its checksum is asked for whole, unless it has a slot or came through. One that's too large for a slot isn't asked for. If FILE isn't a plain file or can't be written, `decode` stops.
- FILE can't be the same file as standard input, under any name. `decode` then exits with 2 before it reads anything. It can't tell where a pipe's bytes come from, so `cat log | chunker decode --ask log …` does replace the log.
- FILE can't be, or go through, a link that stands in FOLDER and leads out of it. `decode` exits with 2, so give the path that the link leads to. Any other link works.
- A link that has a frame's name stops `decode` at that frame, with exit code 2. It isn't followed or replaced.
- `--line-length N` is the limit for those requests, as in `encode`. Their format is at the top of src/request.stet. To `decode` itself, a request is a damaged line.
- While it has a backlog of input, and without `--sync`, up to three more threads save the frames, in order. They use up to 3 MB, some 40 open files, and hidden folders named .drafts-… in FOLDER, which a kill, a power cut or a signal on a slow disk can leave behind. Those are safe to remove when no decoder is running.
- At a signal, it reads no more, saves and names what it has read for up to 5 s, and reports the other frames as dropped. Then it lists and asks for the missing pieces, and ends within about 10 s. That holds on a disk that takes up to a second to save or remove any one file, the `--ask` file included. Standard error has to take the reports in time, which can be some 4,000 lines. On a slower disk, it may be killed at 10 s with frames unreported.
- It exits with 1 if a frame that it saw a good line of didn't come through. It can't know of a frame whose lines were all lost or damaged.

**`chunker resend FILE...`** reads requests from standard input to the end, and then prints the answers. It finds each frame among the files by its checksum, and takes the id and the cut from the request. Other text is reported as damaged, and doesn't change the exit code.
- Requests for one cut of a frame merge into one answer, which has each wanted piece once, in order. A request for the whole frame overrides them, and gets the lines of `encode`.
- Answers of pieces come first, and then whole frames. Each group goes by the order of the files, then by id, then by count of pieces. Identical files count as the first.
- `--line-length N` is the limit, as in `encode`. An answer is skipped and reported if its cut's longest line wouldn't fit, or if no file can be cut as asked.
- `--slots N` answers are printed, 64 by default, and it reports how many more it held back. Skipped ones don't count. It holds those answers' files in memory, so 64 of the largest take about 550 MB.
- It exits with 1 if it skipped or held back anything. If a file can't be read or is over 8 MiB, it exits with 2 and prints no line.

**`chunker measure --baud N`** times encoding and decoding on this machine, apart from saving, and exits with 1 if either is slower than the line. On one x86-64 core, with lines of 80, encoding ran at 1.5 to 2.5 GB/s and decoding at 1.3 to 2.2, in order or shuffled. A line at 115,200 baud carries 0.00001 GB/s.

Each command exits with 2 for a wrong option, or for input or output that fails.

## Speed
slow/backlog.py times a backlog of 40,000 frames, 367 MB in all, in lines of 80 and with 256 slots. On four x86-64 cores and ext4:

| | Time | Peak memory |
|-|-|-|
| Encode from files | 0.6 s | 47 MB, most of which goes on taking in the 40,000 arguments |
| Decode in order | 0.95 s | 8 MB |
| Decode 200 shuffled frames at a time, with duplicates and damage | 1.4 s | 22 MB |

Input that's made to be costly decodes more slowly. The worst that's known, in which each short line starts a frame and pushes another out, goes at about 3 MB/s with 64 slots. Such a line can cost a look at every slot, so that falls to about 1.3 MB/s with 1,024 slots, and 0.07 MB/s with 65,536. Names can't be chosen to crowd the hash tables, because each run draws its own hash.

With `--prefix`, the search takes linear time and a fixed amount of memory. A chat log decoded at 0.9 GB/s, and text that's made to be costly for the search at 100 MB/s.

With `--ask`, each report also writes out all the requests. That takes about 30 ms for 65,536 lost frames, and 0.15 s for the most that 64 slots can lack, which is 2 million runs of pieces. It adds about 1 MB of memory.

## What's proved
These are about the code that runs, including its fast paths. The encoder and the decoder are proved against one description of what lines mean, in src/channel.stet. The proofs take two frames with the same id and checksum for one, so they don't rule out the small chance that's given under `encode`.

Below, a good line is one in the right format whose own checksum matches. A frame is *released* when it's passed on to be saved. It's *lost* when it's pushed out, fails its checksum or is too large for a slot. A *cut* is a frame split into a certain number of pieces.

**Encoding**
- The encoder refuses a frame only if it's over the limits. Otherwise it makes one line for each piece, in order, and each is read back as that piece.
- Every line that it makes fits the length that it's given, with its prefix counted.
- The batched base64 encoder equals the version that takes one byte at a time, and is standard base64. The batched decoder gives the standard library's answer.

**Reading lines**
- However the input is split into reads, the decoder takes in the pieces of the good lines, in order, and nothing else. Every other line that isn't blank is counted as damaged.
- A line that fails its own checksum never changes a slot. Nor does a line of the old format, which is counted as damaged.
- Decoding into the slots never allocates or frees, always ends, and can't panic before a count passes 2^56. Nor can passing on a frame or wording a report panic, though those do use the heap. This doesn't cover writing the `--ask` file.

**Reading with a prefix.** `decode` and `resend` share one filter, and the other proofs are about the lines that it keeps.
- However the input is split into reads, the filter keeps just what follows the first place where the prefix stands in each line. With no prefix, it keeps everything.
- It keeps nothing of a line without the prefix, and such a line makes no difference to what it keeps of the others.
- What it keeps of lines that were written with its prefix is those lines without it, so they're read back as the same pieces and requests.
- Filtering never allocates or frees, always ends, and can't panic.

**Putting frames together.** Frames are told apart by their ids and all 64 bits of their checksums.
- A piece goes to its place in its own frame's slot. Every other frame stays as it was, unless it's pushed out, or is another cut of a frame that has just been released. One is pushed out only when all the slots are taken.
- A frame is released as soon as all its pieces are in its slot, if its checksum matches, and never otherwise.
- A frame that fits a slot is released byte for byte if all its pieces come, in any order, with any duplicates and among any other frames, unless it's pushed out. This supposes that every good line with its id and checksum is one of its own, from one cut.
- A frame isn't released twice while it's remembered. The decoder remembers just the last 65,536 different frames that it released or lost, each from the last time that happened.
- Every good line's piece is in a slot, or its frame has been released or lost. Each release and loss is announced once, for `decode` to save or report.
- However the reading ends, a last line with no ending is decoded before the last report. That report has a line for every frame on the decoder's list of unfinished ones. The requests go by the same list, and it's only tested that the list is right.

**Saving and reporting.** During a backlog, frames are packed in parcels, which other threads save. The steps below are proved one by one, and not for the threads together.
- Only a whole frame is passed on to be saved, and one that's lost causes a warning.
- Frames that differ in id or checksum have different file names. That a frame's file is given that name is only tested.
- Each frame that's passed on is saved, packed in a parcel or reported as dropped, and only one of those.
- Parcels take their turns one at a time, each once and in order.
- In its turn, each of a parcel's frames is saved or reported as dropped, once and in order. None is saved after a failure in that parcel, or one that it's told of.
- No frame's save begins unless the countdown after a signal has said that there's time for it.
- `decode` exits with 0 only if every frame that a good line came for was released, and no failure was noted in reading or saving.

**Asking and answering**
- The requests name just the missing pieces of the frames on the list of unfinished ones. They ask for a whole frame just when it's remembered as pushed out or failed, and has no slot. Each fits the length that's given, with its prefix counted.
- A request's line is read back as that request, and only a line in that format is read as one. It's never read as a piece.
- Merging requests adds no piece and drops none, whatever their order or duplicates, except that a request for a whole frame replaces those for its pieces.
- An answer has each piece that its request wants, once and in order, or all the pieces that `encode` would print. Each line fits `--line-length` with its prefix counted, and is a true piece of bytes that have the checksum that it names.
- Given the frame's bytes, a request is refused only if there's no such cut or its longest line wouldn't fit.
- `resend` reads all its files before it prints an answer, and none after.

The proofs take the standard library's CRC, checksum, base64 and file calls as given.

## What's only tested
- That `encode` reads its files, numbers them and prints the encoder's lines in order, on one thread or several.
- That `encode` and `decode` hand `--line-length` to the proved code as it was given.
- That `decode` has the number and size of slots that it's asked for, hands all that it reads to the filter and all that's kept to the decoder, and passes on each release and loss.
- That `--prefix` is taken byte for byte or refused, that it's written in front of each line, and that `resend` reads through the filter.
- That different frames have different checksums, on made-up weeks of 604,800 frames with one id.
- That `decode` prints the reports, and what those say.
- That the saving steps above fit together: that the threads wake, finish and don't panic, that one parcel's failure reaches the later ones, and that each file that they write has its frame's bytes and name. Tests try that under many orders of the threads, disk faults, signals and a reader that has stalled.
- That after a signal every frame that was read is named or reported in time, with slow renames, writes, removals, syncs and output. test/slow_disk.py needs `strace` for that.
- That the `--ask` file is never the input, and which links it may be.
- That the requests reach the `--ask` file whole, on time, in their order and in as few lines as possible.
- That `resend` takes in every request, and which files and answers it picks, their order, its reports and its exit codes. Tests compare the picking with a simple model, for requests in different orders and with duplicates.
- That the decoder which asked finishes every frame that's answered, on random frames, losses and limits.
- Which frame is pushed out, when a stall is reported, that `decode` does exit with 0 when all is well, the other exit codes and `--sync`.
- That changing, dropping or doubling any one character of a sample line is caught. Other damage passes a line's 32-bit CRC about once in 4 billion times, and neither that nor the frame's checksum stops a forger.
- That decoding keeps pace with the line, on good input and on the floods in test/floods.py, with up to 256 slots.

The memory for the saving threads and for writing requests is bounded by design, and has only been measured by hand.
