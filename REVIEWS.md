# Reviews

## 2027-01-07, at d1410ec (margins)
**No bug found.**

### Tried, on the built program
- **Pictures.** About 20,000 generated PNGs of every color type, depth and filter, interlaced or not, with split and empty IDAT chunks and text that resembles chunk names. Their runs matched the pixels, and their rectangles kept every rule, at budgets of 1 to 1,000,000 and margins of 0 to 64. So did 17,000 atlas frames, half of them rotated, and their `draw` boxes.
- **Damage.** 3,000 PNGs with right chunk checksums but damaged, short or surplus compressed data, or a bad filter. All were refused.
- **Odd input.** Option values, PGM headers, file and frame names, JSON numbers, deep JSON and odd `meta.image` paths.
- **Files.** Links, the same file twice, 50,000 files with 32 descriptors, late and slow pipes, a slow reader, a full disk, the program's own output as input, and a file saved by rename, by truncation and in place while it's read.
- **Limits.** `STET_MEMORY` from 16M to 256M on pictures, runs and sheets: the command never died, and the small files always came out. Blocks nested on a picture 65,536 wide. Stripes, dithering and noise of 4,096 by 4,096 took about 2 s at most with a budget of 1,000.
- **The margin's cost.** 60 characters went from 71.9% saved to 70.5% with a margin of 1, and from 72.2% to 70.7% with hard edges, in about the same time.

### For the owner to decide
README.md or NOTES.md allows each of these, but they could hurt. The likeliest are first.
1. **A tightly trimmed atlas frame gets no margin, and no warning.** A 2x2 spark in a 2x2 frame, with clear padding around it on the sheet, gets one 2x2 rectangle with `--atlas --margin 1`, and the exit code is 0. So its soft edge is still cut off. This is the open question in NOTES.md.
2. **A description isn't compared with its picture's size.** One whose `meta.size` is 3x3 is accepted for a 4x4 picture, since that field isn't used. If a sheet is exported again at a larger size and its description isn't, the rectangles are for the wrong pixels, with no warning.
3. **More memory can mean more refusals.** Take a 400 by 400 PGM of one-pixel clear and translucent stripes, named three times between two 1x1 pictures, with `--grid 1x1 --format json`. It passed every time with `STET_MEMORY` at 72M, 80M or 200M. At 96M, 128M and 160M, most runs refused a sheet for lack of memory, though it fits when it's named alone. So a build that's near its limit can fail only now and then.
4. **A save through a memory mapping can give a mixed answer.** While a 3,000 by 3,000 PGM was switched between all clear and all solid in that way, every 20 ms, 56 of 600 runs gave rectangles for a mixture, and exited with 0. The other ways of saving never did.
5. **A huge budget on fine stripes is slow.** One row of 65,536 pixels, solid and clear in turn, took 25 s with `--budget 65536`. That's longer than README.md's example, which took 13 s here.

## 2027-01-07, at 82faab6 (where the last review didn't look)
**One bug found.**

### Bug: with a memory limit, a list of sheets takes minutes, mostly idle, and some are then refused
**Input.** Two sheets of 16 by 16 discs, named 40 times in all, on 4 cores. A container's limit counts as `STET_MEMORY` does, according to NOTES.md.

    python3 - <<'END'
    tile = [bytes(255 if (d := abs(complex(x - 7.5, y - 7.5))) < 5.6 else 128 if d < 7.2 else 0 for x in range(16)) for y in range(16)]
    for name, height in (("big.pgm", 4096), ("small.pgm", 3072)):
        open(name, "wb").write(b"P5 4096 %d 255\n" % height + b"".join(row * 256 for row in tile) * (height // 16))
    END
    files=$(for i in $(seq 10); do echo big.pgm small.pgm small.pgm small.pgm; done)
    time STET_MEMORY=256M STET_CORES=4 tmp/main --grid 16x16 -f json $files | wc -c
    time STET_MEMORY=96M STET_CORES=4 tmp/main -f runs $files | wc -c

**The right answer** is all 40 files in seconds, since one core does that within the same limit. NOTES.md allows refusing a file that needs much of the memory, and retrying a small one for about a minute. But no owner would want four cores to take 8 to 60 times as long as one, and to give less for it.

**What it did.** The refusals say "there isn't enough memory for this picture", and the exit code is 1.

| | 4 cores | 1 core, same limit | 4 cores, 1G or 2G |
|-|-|-|-|
| `--grid`, 256M | 203 s, and 8 files refused | 24 s, none refused | 5 s, none refused |
| `-f runs`, 96M | 243 to 318 s with about 10 s of CPU time, and 16 to 20 refused | 5 s, none refused | 1 s, none refused |

It depends on timing, but all seven runs of these lists on 4 cores took over 150 s. Six of those shared the machine with each other, and the 203 s run had it alone. With just the first four files, `-f runs` at 96M took 0.4 s once, and the next time took 41 s, with 1.2 s of CPU time, and refused two. It happens with PNGs too, and at more limits with `STET_CORES` at 8 or 16. The last review's third gap has the refusals, but not the waiting.

### Tried, on the built program, with nothing found
- **Other people's PNGs.** 4,950 icons and test pictures, including Go's PngSuite, against Go's decoder. The runs agreed on all but five files that are damaged on purpose, which were refused.
- **Compression.** 900 RGBA PNGs up to 140,000 wide or 300,000 tall, with zlib's strategies, window sizes and flushes, and with chunks that end near the edge of the read buffer. All agreed with Go's decoder, and got the same rectangles alone as in a batch.
- **The budget.** All 531,441 pictures of 4 by 3, at budgets of 1 to 13. No added rectangle failed to make the drawing cheaper, and each picture reached its least cost.
- **No margin.** 3,000 sprites, as PNG and PGM and at five budgets, gave the same bytes as the build from before margins (48ec146), in about the same time.
- **Other machines.** The same output on 1 to 64 cores, and under Valgrind, which has no AVX-512.
- **Signals and streams.** Interrupts, non-blocking and closed streams, and standard input that's partly read or named in two ways.
- **Descriptions.** A byte order mark, UTF-16, escaped keys, lone surrogates, `..` from a linked folder, and a million frames, which took about 1 s.
- **Memory.** 545 mixed lists of pictures, grids and atlases at 20M to 200M. The command never died or refused the smallest file. Three stalled for 40 s or more, which led to the bug above.
- **Hard shapes.** Twelve patterns of 4,096 by 4,096, such as rings, diagonals and specks, took at most 2.3 s with a budget of 1,000. With 1,000,000, diagonal stripes and a dithered triangle ran past 40 s, which is the last review's fifth gap.
