# Notes

## Open questions
- **Is it all right that a pipe isn't read at the same time as the files around it?** That keeps either from crowding the other out, as rule 12 asks. But a list that mixes pipes with large pictures leaves cores idle at each pipe, even with memory to spare, and so do atlases whose pictures are pipes. The alternative is to let a pipe and the files just before it be refused now and then.

## Rules that must always hold
1. Every visible pixel is covered exactly once, so nothing goes missing or is drawn twice.
2. I never get more rectangles than my budget.
3. A rectangle is marked solid only if all its pixels are fully opaque.
4. The runs agree with a plain pixel-by-pixel scan.
5. No rectangle reaches outside its picture, and the area that I'm told is saved really isn't drawn.
6. A damaged picture is reported. It never gets rectangles, and never stops the other pictures.
7. A frame gets exactly the rectangles that its pixels, as they lie, would get as a separate picture, moved to its place. Its neighbors never change them, and every rule for a picture holds for each frame.
8. Drawing each rectangle at its `draw` position, turned upright, rebuilds the sprite's visible pixels, each exactly once.
9. A refused sheet gets no rectangles, and never stops the other files.
10. With a margin of N, every pixel of the picture or frame that's within N of a visible one, across, down or diagonally, is drawn.
11. With no margin, or a margin of 0, every answer is as it was before there were margins, and no slower.
12. Whether a file is printed doesn't depend on the other files named, or on timing, apart from README.md's exceptions. One that fits in memory when it's named alone is printed in any list, in its place.
13. Under the same memory limit, several cores take about as long as one at worst, and never more than twice as long.
14. An atlas whose stated size isn't its picture's gets no rectangles.

## Other rules
- A blended pixel costs twice as much as a solid one, since blending reads the screen as well as writing it.
- `--margin` is a whole number from 0 to 64, and 0 by default. Anything else is a wrong command line, even with `--format runs`, which ignores a valid one.
- A margin stops at the edge of its picture or frame, without a warning.
- A margin's pixels are planned as if they were translucent. So each is drawn once, blended and within the same budget, and isn't saved. A solid shape with a hard edge then needs up to four more rectangles around it to stay solid.
- A margin should cost little: 256 by 256 characters that save 72% still save about 70% with a margin of 1, in about the same time.
- Runs are kept and merged as masks, and are only listed for `--format runs` and to find solid middles and clear holes.
- Any budget is taken, though on fine stripes the time then grows with its square.
- The budget is a ceiling. A rectangle is added only if it makes the drawing cheaper, though one pixel is enough. A clear picture gets none.
- A larger budget isn't promised to give a cheaper result, since the choice is greedy.
- Area saved is measured against drawing the whole picture. Solid pixels count as drawn. The percentage is rounded down.
- Rectangles are listed by their top edge and then their left, and pictures in the order given. With two or more pictures, the text format ends with their total.
- A picture is a PNG, or a binary PGM whose gray level is the opacity. Its format is known by its contents, and not its name.
- A PNG with no alpha channel and no tRNS chunk is all solid, even if it's gray.
- An animated PNG is refused, since one frame's rectangles would crop the others.
- A PNG is refused if any chunk's checksum is wrong, its chunks are misnamed or out of the standard's order, or a pixel's color isn't in its palette.
- An indexed PNG's palette has 1 to 256 colors. It may have more than its depth can name, but its tRNS chunk mustn't list those.
- Some faults that can't change a PNG's opacities are let through, such as bytes after IEND, or a tRNS chunk beside an alpha channel.
- A PGM has to have a maximum value of 255, and nothing after its last pixel.
- A picture's masks and the planner's notes on it have to fit in memory, and so do its file and its pixels unless it's an undamaged PGM file or RGBA PNG that can be read in pieces. One that doesn't fit is reported, after a trace from the runtime, and the others go on.
- The memory is the container's, or else the machine's, unless `STET_MEMORY` gives less. Files share it, a few at a time, and so do a lone sheet's frames. A file that runs out while it shares is tried once more, without a wait, alone and on one core, and only then refused.
- The next few files are then taken alone too, and twice as many each time that it happens. So a crowded list goes at about one core's speed.
- Standard input, a pipe or a device isn't opened until the files before it are printed, and the files after it wait for it. Only pipes that are named one after another are read together. An atlas's picture that turns out to be a pipe is put off as a crowded file is, before it's opened.
- A large file or pipe that's neither a PNG nor a PGM is refused from its first bytes.
- A file that's saved while it's being read is read again. The save is noticed by the file's size and time, so one that keeps both, as a write through a memory mapping can, may give rectangles for a mixture of the old picture and the new. Saving by a rename is always safe.
- In a file name that isn't UTF-8, each invalid byte is written to the JSON as a private-use character, such as U+10FEFF for 0xFF, so another program can't open the name as it's printed.

### Sheets
- `--grid WxH` cuts whole frames from the top left, named from 0 in reading order. A picture with no whole frame is refused, and otherwise so is one with a visible pixel left over, giving the first in reading order.
- A grid is digits, a small `x` and digits. One that's too large for any picture refuses each sheet, and isn't a wrong command line.
- `--atlas` takes frames in the description's order. They may overlap or coincide, and pixels outside them all are ignored.
- An atlas is refused for bad JSON, a missing or mistyped field, no frames, a repeated name, an empty frame, a frame reaching outside the picture, or an unreadable picture. The message gives the first fault found, and the description is checked before its picture is opened.
- A `meta.size` that isn't the picture's, even 0x0, is reported with both sizes, and before any frame that reaches outside.
- An atlas's numbers are whole, from 0 to 2,147,483,647. `4.0` and `4e0` are whole, and `"4"` is mistyped. A `draw` position can be larger than that.
- `rotated`, `spriteSourceSize` and `meta.size` may be missing, but a null is mistyped. A field that's used mustn't be given twice. Other fields may hold any JSON, and that includes `trimmed`, `meta.scale`, anything in `meta.size` but `w` and `h`, and the `w` and `h` of `spriteSourceSize`.
- `meta.image` is found from the folder in the description's name as it was given, even if that name is a link. A `-` there is a file's name.
- Descriptions are trusted, so `meta.image` may lead to any picture that the user can read, by `..`, a link or an absolute path.
- Each frame, even a clear one, is reported as a picture is, with the whole budget, at its place on the sheet. The text's total counts the frames of all the sheets that were printed.
- A frame's margin comes from its own pixels alone, and its `draw` boxes include it. It never makes a pixel count as left over from a grid.
- A description has to be UTF-8, and under 1 GiB, which is the JSON library's limit.
- A sheet is read once, and printed whole or not at all. So its frames and all of its output have to fit in memory too.
