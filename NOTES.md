# Notes

## Open questions
SPEC.md names no dialect, so the source is read as LaTeX with amsmath. These choices follow from that, and the owner should confirm them.
- **Are `\[ … \]` and `$$ … $$` numbered?** Not here. They count as marked unnumbered, as in LaTeX, so that the numbers match the author's own PDF.
- **May a display hold a blank line?** Not here. LaTeX refuses it too, and so an unclosed display is contained in its paragraph, just as an inline formula is.
- **Does a display that's never closed use up a number?** No, since readers would see a gap. So later numbers move when the author mends it.

## Rules that always hold
1. My prose comes out byte for byte as I wrote it, and each replacement stands exactly where its formula stood.
2. A dollar sign that I escaped or commented out never opens a formula.
3. If I leave an inline formula unclosed, no other paragraph changes, not even in its equation numbers.
4. Automatic numbers run 1, 2, 3 without a gap or a repeat, and an equation that I marked as unnumbered gets none.
5. I'm told where each broken delimiter is, and a sound article has none.
6. How the article was cut into chunks makes no difference.
7. No article, however broken, crashes or stalls the server.
