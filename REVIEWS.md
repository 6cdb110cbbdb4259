# Reviews

## 2027-01-07, at d1410ec (margins)
**No bug found.**

### Tried, on the built program
- **Pictures.** About 20,000 generated PNGs of every color type, depth and filter, interlaced or not, with split and empty IDAT chunks and text that resembles chunk names. Their runs matched the pixels, and their rectangles kept every rule, at budgets of 1 to 1,000,000 and margins of 0 to 64. So did 17,000 atlas frames, half of them rotated, and their `draw` boxes.
- **Damage.** 3,000 PNGs with right chunk checksums but damaged, short or surplus compressed data, or a bad filter. All were refused.
- **Odd input.** Option values, PGM headers, file and frame names, JSON numbers, deep JSON and odd `meta.image` paths.
- **Files.** Links, the same file twice, 50,000 files with 32 descriptors, late and slow pipes, a slow reader, a full disk, the program's own output as input, and a file saved by rename, by truncation and in place while it's read.
- **Limits.** `STET_MEMORY` from 16M to 256M on pictures, runs and sheets: the command never died, and the small files always came out. Blocks nested on a picture 65,536 wide. Stripes, dithering and noise of 4,096 by 4,096 took about 2 s at most with a budget of 1,000.
- **The margin's cost.** 60 characters went from 71.9% saved to 70.5% with a margin of 1, and from 72.2% to 70.7% with hard edges, in about the same time.

### For the owner to decide
README.md or NOTES.md allows each of these, but they could hurt. The likeliest are first.
1. **A tightly trimmed atlas frame gets no margin, and no warning.** A 2x2 spark in a 2x2 frame, with clear padding around it on the sheet, gets one 2x2 rectangle with `--atlas --margin 1`, and the exit code is 0. So its soft edge is still cut off. This is the open question in NOTES.md.
2. **A description isn't compared with its picture's size.** One whose `meta.size` is 3x3 is accepted for a 4x4 picture, since that field isn't used. If a sheet is exported again at a larger size and its description isn't, the rectangles are for the wrong pixels, with no warning.
3. **More memory can mean more refusals.** Take a 400 by 400 PGM of one-pixel clear and translucent stripes, named three times between two 1x1 pictures, with `--grid 1x1 --format json`. It passed every time with `STET_MEMORY` at 72M, 80M or 200M. At 96M, 128M and 160M, most runs refused a sheet for lack of memory, though it fits when it's named alone. So a build that's near its limit can fail only now and then.
4. **A save through a memory mapping can give a mixed answer.** While a 3,000 by 3,000 PGM was switched between all clear and all solid in that way, every 20 ms, 56 of 600 runs gave rectangles for a mixture, and exited with 0. The other ways of saving never did.
5. **A huge budget on fine stripes is slow.** One row of 65,536 pixels, solid and clear in turn, took 25 s with `--budget 65536`. That's longer than README.md's example, which took 13 s here.
