# Notes

## Open questions about the spec

None.

## Rules that must always hold

1. A pixel that's switched off never changes a variable and never raises an error.
2. If my texture doesn't compare neighbors, each pixel gets the color or the error that it would get
   running alone, whatever the block size.
3. If I ask for a value from a switched-off neighbor, I'm told so. I never get an old value, or one
   from another pass of a loop or another call.
4. If my neighbor is on the same path as I am, I get the true difference between us.
5. The idle shares are honest: at each step, each pixel of the block counts once, as working or as
   idle, and a texture in which all pixels take the same path wastes nothing.
6. A mistake in my texture is reported with its line. It never crashes or hangs the command, and
   never turns into a color.
7. A smooth color comes from all 17 runs or there is none: an error is never averaged away.
   Seventeen equal colors give exactly that color, and no shimmer.
8. Asking for `shimmer` or `smooth` changes nothing in the other sections.
9. If my texture doesn't compare neighbors, `shimmer` and `smooth` are the same for any block size.
10. Cropping never moves a pixel. In every run it samples the same point as in the whole picture.
11. A small crop is quick and takes little memory, however large the picture is.
12. `fract` and `%` never disagree with `floor` about which period I'm in, and never leave their
    range.
13. I'm told that a neighbor is outside only when it is.

## Other rules that a user would notice

- A pixel that stops gets no stand-in color or value, and stops alone.
- Each pixel may take 100,000 steps of its own in each run, unless `--max-steps` says otherwise. The
  command as a whole has no limit, so an endless loop over a megapixel takes minutes.
- The limit on pixels counts those drawn, and not their neighbors just outside. It's the same for
  `shimmer` and `smooth`, and no block is refused for its size. So a run can still end with "out of
  memory", or be killed by the system. A block takes up to 8 bytes for each pixel and instruction.
- A block may have any size. One with an odd side cuts some quads in two, and a pixel that asks
  across the cut stops, as if its neighbor were switched off.
- Blocks at the edge of the picture or the crop are cut to fit, and the missing pixels don't count
  as idle. So a pixel may idle less in a crop than in the whole picture.
- If a texture compares neighbors and the picture has an odd side, one more column or row runs just
  outside it. Those pixels count in the lines' numbers, and the map's legend gives their idle steps.
  They aren't shown, and their errors appear only as the reason that a neighbor got no answer. Their
  u or v is above 1, so `dx(sqrt(1 - u))` gets `?` down its right edge, and a texture can show waste
  though all the pixels in view take one path.
- Likewise, if a texture compares neighbors, one more column or row runs at each edge of a crop that
  cuts quads, even if it's in another block. No other pixel outside a crop runs.
- The legend says that some waiting may be for neighbors outside whenever any ran and a drawn pixel
  idled. It doesn't work out whom that pixel waited for.
- If both `--crop` and `--pixel` are out of place, the refusal names `--crop`. Either is reported
  ahead of too many pixels.
- A `dx`, `dy` or `fwidth` doesn't count as comparing neighbors if it's in a helper that's never
  called, or follows a `return`, `break` or `continue`. One in a branch that no pixel takes does.
- A pixel that has returned or stopped is idle for the rest of its block's run.
- The waste map is scaled to the pixel that idled longest, so compare two maps by their legends.
- The steps of a closing brace are the jump past an `else`, back to a loop's top, or out of a
  helper.
- `and` and `or` are branches: a pixel that doesn't need the right side is switched off for it.
- Once `a / b` reaches 2^52 in size, a period is within the rounding of a's last digit, and `a % b`
  is the exact remainder. So `2e16 % 3` is 2, though `2e16 / 3` rounds up to a whole number.
- `smoothstep` with equal edges is a hard step, and not an error.
- Colors aren't gamma-corrected. The preview clamps them to 0 to 1, and the printed values don't.
- A variable keeps its first type, lasts to the end of its braces, and can't hide another. A `for`
  works out its bounds once, and its counter can't be assigned to.
- Line breaks mean nothing to the grammar. A `;` is allowed before or after a statement, and nowhere
  else. A function that can reach its end without a `return` is refused, and so is recursion.
- A line, and a comment on it, ends with LF, CR LF or CR.
- Nesting, or a chain of operators, that's more than 1,000 deep is refused, to protect the stack.
- Only one mistake in a source is reported. Characters are checked first, then the grammar, and then
  names and types, so it may not be the one nearest the top.
- Pixels' errors go to standard error, one line for each kind on each source line, with the first
  pixel and a count. Pixels are counted from 0,0.
- A section that's printed by itself has no heading.
- The shifted runs are made only for `shimmer` or `smooth`, so only then can their errors make the
  exit code 1. Their steps are in no idle share. They end once every pixel in view has stopped.
- Shimmer is worked out in 64-bit floats, with no tolerance. So rounding can decide a value that on
  paper is exactly a tenth, or which of two runs is furthest.
- For blame, each part of a `%` is judged against its own part of the right side.
- A pixel is blamed only for what it works out itself. A neighbor's jump that reaches it through
  `dx`, `dy` or `fwidth` has no line, unless it makes something later in that pixel jump.
- `--color` doesn't change `shimmer`. A tab inside a line of source is printed as two spaces.
