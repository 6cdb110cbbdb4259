# Notes

## Open questions
- **What does a pixel cost?** The spec asks for "cheap" rectangles and gives no prices. A blended pixel is taken to cost twice as much as a solid one, since blending reads the screen as well as writing it.
- **How do the opacity bytes arrive?** The spec names no format. The command reads PNG, and binary PGM whose gray level is the opacity.
- **Will the sprites be scaled or rotated?** Rectangles follow the pixels exactly, with no margin for texture filtering.
- **Must the runs be a list?** The spec says that runs are found by SIMD masks and then merged. They're kept as the masks themselves and merged by combining those, and are only listed for `--format runs` and to find solid middles and clear holes.
- **Are budgets in the thousands wanted?** The spec speaks of a few rectangles, so any budget is taken, and on fine stripes the time then grows with its square (README.md). The alternatives are a largest budget, or a planner that chooses other rectangles there.
- **Can pictures be rewritten in place while the command runs?** A save is noticed by the file's size and time. One that keeps both, as a write through a memory mapping can, may give rectangles for a mixture of the old picture and the new. Reading each file twice would make that rarer, and the command slower. Saving by a rename is always safe.
- **Will file names that aren't UTF-8 be read back from the JSON?** Each invalid byte is written as a private-use character, such as U+10FEFF for 0xFF, so another program can't open the name as it's printed. The alternative is to refuse such names.

## Rules that must always hold
1. Every visible pixel is covered exactly once, so nothing goes missing or is drawn twice.
2. I never get more rectangles than my budget.
3. A rectangle is marked solid only if all its pixels are fully opaque.
4. The runs agree with a plain pixel-by-pixel scan.
5. No rectangle reaches outside its picture, and the area that I'm told is saved really isn't drawn.
6. A damaged picture is reported. It never gets rectangles, and never stops the other pictures.

## Other rules
- The budget is a ceiling. A rectangle is added only if it makes the drawing cheaper, though one pixel is enough. A clear picture gets none.
- A larger budget isn't promised to give a cheaper result, since the choice is greedy.
- Area saved is measured against drawing the whole picture. Solid pixels count as drawn. The percentage is rounded down.
- Rectangles are listed by their top edge and then their left, and pictures in the order given. With two or more pictures, the text format ends with their total.
- A file's format is known by its contents, and not its name.
- A PNG with no alpha channel and no tRNS chunk is all solid, even if it's gray.
- An animated PNG is refused, since one frame's rectangles would crop the others.
- A PNG is refused if any chunk's checksum is wrong, its chunks are misnamed or out of the standard's order, or a pixel's color isn't in its palette.
- An indexed PNG's palette has 1 to 256 colors. It may have more than its depth can name, but its tRNS chunk mustn't list those.
- Some faults that can't change a PNG's opacities are let through, such as bytes after IEND, or a tRNS chunk beside an alpha channel.
- A PGM has to have a maximum value of 255, and nothing after its last pixel.
- A picture's masks and the planner's notes on it have to fit in memory, and so do its file and its pixels unless it's an undamaged PGM file or RGBA PNG that can be read in pieces. One that doesn't fit is reported, after a trace from the runtime, and the others go on.
- The memory is the container's, or else the machine's, unless `STET_MEMORY` gives less. Pictures share it, a few at a time. A small one that's crowded out is tried again for about a minute, unless it came through a pipe, and one that needs much of the memory may only fit if it's named alone.
- A large file or pipe that's neither a PNG nor a PGM is refused from its first bytes.
- A file that's saved while it's being read is read again.
