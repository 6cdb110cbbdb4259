# Notes

## Open questions
- **What does a pixel cost?** The spec asks for "cheap" rectangles and gives no prices. A blended pixel is taken to cost twice as much as a solid one, since blending reads the screen as well as writing it.
- **How do the opacity bytes arrive?** The spec names no format. The command reads PNG, and binary PGM whose gray level is the opacity.
- **Will the sprites be scaled or rotated?** Rectangles follow the pixels exactly, with no margin for texture filtering.

## Rules that must always hold
1. Every visible pixel is covered exactly once, so nothing goes missing or is drawn twice.
2. I never get more rectangles than my budget.
3. A rectangle is marked solid only if all its pixels are fully opaque.
4. The runs agree with a plain pixel-by-pixel scan.
5. No rectangle reaches outside its picture, and the area that I'm told is saved really isn't drawn.
6. A damaged picture is reported. It never gets rectangles, and never stops the other pictures.
