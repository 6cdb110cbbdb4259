# Notes

## Rules that must always hold
1. Every visible pixel is covered exactly once, so nothing goes missing or is drawn twice. With a margin of N, so is every pixel of the picture or frame that's within N of a visible one, across, down or diagonally.
2. I never get more rectangles than my budget.
3. A rectangle is marked solid only if all its pixels are fully opaque.
4. The runs agree with a plain pixel-by-pixel scan.
5. No rectangle reaches outside its picture, and the area that I'm told is saved really isn't drawn.
6. A damaged picture is refused, and so is an atlas whose stated size isn't its picture's. Any file that's refused is reported, gets no rectangles, and never stops the other files.
7. A frame gets exactly the rectangles that its pixels, as they lie, would get as a separate picture, moved to its place. Its neighbors never change them, and every rule for a picture holds for each frame.
8. Drawing each rectangle at its `draw` position, turned upright, rebuilds the sprite's visible pixels, each exactly once.
9. Whether a file is printed doesn't depend on the other files named, or on timing, apart from README.md's exceptions. One that fits in memory when it's named alone is printed in any list, in its place.
10. Under the same memory limit, several cores take about as long as one at worst, and never more than twice as long.

## Other rules

### Rectangles and output
- A blended pixel costs twice as much as a solid one, since blending reads the screen as well as writing it.
- A rectangle is added only if it makes the drawing cheaper, though one pixel is enough. A clear picture or frame is reported with none.
- A larger budget isn't promised to give a cheaper result.
- With a margin, a solid shape with a hard edge needs up to four more rectangles around it to stay solid.
- Rectangles are listed by their top edge and then their left, files in the order given, and an atlas's frames in its description's order.
- The text format ends with a total if two or more pictures or frames were printed. It counts just those, from all the files.
- In a file name that isn't UTF-8, each invalid byte is written to the JSON as a private-use character, such as U+10FEFF for 0xFF, so another program can't open the name as it's printed.

### Pictures
- A picture's format is known by its contents, and not its name.
- A PNG with no alpha channel and no tRNS chunk is all solid, even if it's gray.
- A PNG is refused if a chunk is misnamed, or a pixel's color isn't in its palette.
- An indexed PNG's palette has 1 to 256 colors. It may have more than its depth can name, but its tRNS chunk mustn't list those.
- Some faults that can't change a PNG's opacities are let through, such as bytes after IEND, or a tRNS chunk beside an alpha channel.
- A PGM has to have a maximum value of 255.

### Sheets
- A grid is digits, a small `x` and digits. One that's too large for any picture refuses each sheet, and isn't a wrong command line.
- A margin never makes a pixel count as left over from a grid.
- An atlas's frames may overlap or coincide, and pixels outside them all are ignored.
- An atlas is also refused for bad JSON, a missing or mistyped field, or an unreadable picture. The message gives the first fault found, and the description is checked before its picture is opened.
- A `meta.size` that isn't the picture's, even 0x0, is reported with both sizes, and before any frame that reaches outside.
- An atlas's numbers are whole, from 0 to 2,147,483,647. `4.0` and `4e0` are whole, and `"4"` is mistyped. A `draw` position can be larger than that.
- `rotated`, `spriteSourceSize` and `meta.size` may be missing, but a null is mistyped. A field that's used mustn't be given twice. Other fields may hold any JSON, and that includes `meta.scale` and anything in `meta.size` but `w` and `h`.
- `meta.image` is found from the folder in the description's name as it was given, even if that name is a link. A `-` there is a file's name.
- A description has to be UTF-8, and under 1 GiB, which is the JSON library's limit.

### Pipes
- Standard input, a pipe or a device isn't opened until the files before it are printed, and the files after it wait for it, even with memory to spare. Only pipes that are named one after another are read together.
- An atlas's picture that turns out to be a pipe is put off as a crowded file is, before it's opened.
