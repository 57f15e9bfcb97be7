# chunker

Moves binary frames over a channel that carries only short lines of text, such as a serial console, a paging link or a chat relay. `encode` cuts each frame into checksummed lines. `decode` takes them in any order, drops duplicates and damaged lines, and puts each frame together in one of a fixed number of slots.

Build it with `stet release -o out/chunker`, and put out/ on your PATH.

    $ printf 'Hello from the pump house, valve 3 is open.' > note
    $ chunker encode --line-length 50 note | tee lines
    AAArAAAAAAADGAYvvUhlbGxvIGZyb20gdGhl6p16zw
    AAArAAAAAQADGAYvvSBwdW1wIGhvdXNlLCB2eIxcFQ
    AAArAAAAAgADGAYvvWFsdmUgMyBpcyBvcGVuLhbWbgg
    $ cat lines lines | shuf | chunker decode --out frames
    00000-18062fbd.bin
    $ cmp note frames/00000-18062fbd.bin
    $ sed 2d lines | chunker decode --out frames
    chunker: frame 00000-18062fbd is missing 1 of 3 pieces: 2

## Commands

**`chunker encode [FILE...]`** prints each file, or standard input, as one frame.
- `--line-length N` is the limit, from 25 to 65,536, and counts the line feed. It's 80 by default, which carries 42 bytes a line. If the channel adds a CR and counts it, ask for one less.
- `--first-id N` is the first frame's id, 0 by default. The same bytes with the same id are the same frame, so running a command again fills the gaps that it left. To deliver the same bytes a second time, use a new id.
- Given more than 16 files, it encodes them on all cores, and prints them in order.
- A frame can have up to 65,535 lines and 8 MiB. The format of a line is at the top of src/line.stet.

**`chunker decode --out FOLDER`** reads standard input, saves each finished frame as ID-CHECKSUM.bin and prints that name. It reports on standard error, and numbers the pieces from 1, in the order of the frame's lines.
- `--slots N` frames may be unfinished at once, 64 by default. One more pushes out the frame that has waited longest for a line.
- `--slot-size BYTES` is the largest frame, 65,536 by default. The slots and about 2 MB of tables are set aside at the start, and take up memory once they're used.
- `--report-every TIME` is how often it looks for frames whose lines have stopped, 10s by default. It also reports at the end of the input, and when a signal stops it.
- `--sync` waits for each frame to reach the disk. Without it, decoding is faster, but a power cut can leave the newest files incomplete.
- While it has a backlog of input, and without `--sync`, up to three more threads save the frames, in order. They use up to 3 MB, and hidden folders named .drafts-… in FOLDER, which a kill or a power cut can leave behind. Those are safe to remove when no decoder is running.
- It exits with 1 if a frame that it saw a good line of didn't come through. It can't know of a frame whose lines were all lost or damaged.

**`chunker measure --baud N`** times encoding and decoding on this machine, apart from saving, and exits with 1 if either is slower than the line. On one x86-64 core, with lines of 80, encoding ran at about 3.7 GB/s and decoding at about 3.2, in order or shuffled. A line at 115,200 baud carries 0.00001 GB/s.

Each command exits with 2 for a wrong option, or for input or output that fails.

## Speed
slow/backlog.py times a backlog of 40,000 frames, 367 MB in all, in lines of 80 and with 256 slots. On four x86-64 cores and ext4:

| | Time | Peak memory |
|-|-|-|
| Encode from files | 0.3 s | 43 MB, of which 35 go on taking in the 40,000 arguments |
| Decode in order | 0.43 s | 7 MB |
| Decode 200 shuffled frames at a time, with duplicates and damage | 0.55 s | 21 MB |

## What's proved
The tool writes and reads most lines in batches. It also has plain versions that take one line at a time, and some proofs are about those.
- Every line that the encoder makes fits the length that it's given.
- A piece's line, from the plain writer, is read back as that piece by the plain reader.
- The batched base64 encoder equals the version that takes one byte at a time, and is standard base64.
- A frame's pieces, added to a slot in any order and with any duplicates, make that frame byte for byte. The batches' shortcut takes only pieces that fit the slot's frame, and puts each in the same place.
- A frame is released only when all its pieces are there and its checksum matches.
- A line that fails its own checksum never changes a slot, in the plain reader. In a batch, a decoded line whose checksum is wrong is emptied.
- Decoding a line or a batch into the slots never allocates or frees, always ends, and can't panic before a count passes 2^56. Saving a frame and writing a report do use the heap.
- The table of released and lost frames gives the right answer for its last 65,536 entries.

## What's only tested
- That the batches write the same lines as the plain writer, and have the same effect as the plain reader. That includes their base64 decoder, that a damaged line in a batch changes no slot, and the loop that hands the input to one reader or the other.
- That the threads print and save what one thread would.
- The round trip as a whole: that the encoder takes every frame within the limits and sends all its pieces, that input is split into the right lines, that each piece goes to the right slot, and that each frame is saved once.
- Which frame is pushed out, the reports, the exit codes and `--sync`.
- That changing, dropping or doubling any one character of a sample line is caught. Other damage passes a 32-bit checksum about once in 4 billion times, and neither checksum stops a forger.
- That decoding keeps pace with the line.
