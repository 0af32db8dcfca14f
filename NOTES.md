# Notes

## Open questions about the spec

None.

## Rules that must always hold

1. A pixel that's switched off never changes a variable and never raises an error.
2. If my texture doesn't compare neighbors, each pixel gets the color or the error that it would get
   running alone, whatever the block size. So `shimmer` and `smooth` are the same for any block size
   too.
3. If my neighbor is on the same path as I am, I get the true difference between us. If it's
   switched off, I'm told so, and I'm told that it's outside only when it is. I never get an old
   value, or one from another pass of a loop or another call.
4. The idle shares are honest: at each step, each pixel of the block counts once, as working or as
   idle, and a texture in which all pixels take the same path wastes nothing.
5. A mistake in my texture is reported with its line. It never crashes or hangs the command, and
   never turns into a color or a value.
6. A smooth color comes from all 17 runs or there is none. Seventeen equal colors give exactly that
   color, and no shimmer.
7. Asking for `shimmer` or `smooth` changes nothing in the other sections.
8. Cropping never moves a pixel. In every run it samples the same point as in the whole picture.
9. A small crop is quick and takes little memory, however large the picture is.
10. `fract` and `%` never disagree with `floor` about which period I'm in, and never leave their
    range.

## Other rules that a user would notice

### The language

- A variable keeps its first type, lasts to the end of its braces, and can't hide another. A `for`
  works out its bounds once, and its counter can't be assigned to.
- A function that can reach its end without a `return` is refused, and so is recursion.
- Line breaks mean nothing to the grammar. A `;` is allowed before or after a statement, and nowhere
  else. A line, and a comment on it, ends with LF, CR LF or CR.
- Nesting that's 1,000 deep or more is refused, to protect the stack, and so is a chain of 1,000
  operators. So 999 parentheses are allowed, and 1,000 aren't. An operator in a chain's first
  operand counts toward the chain, and so does the `+` of a `+=`.
- Once `a / b` reaches 2^52 in size, a period is within the rounding of a's last digit, and `a % b`
  is the exact remainder. So `2e16 % 3` is 2, though `2e16 / 3` rounds up to a whole number.
- `smoothstep` with equal edges is a hard step, and not an error.

### Blocks and neighbors

- A block may have any size, and takes up to 8 bytes for each pixel and instruction. If an odd side
  cuts a quad in two, a pixel that asks across the cut stops, as if its neighbor were switched off.
- Blocks at the edge of the picture are cut to fit, as in a crop. The missing pixels aren't idle.
- A `dx`, `dy` or `fwidth` doesn't count as comparing neighbors if it's in a helper that's never
  called, or follows a `return`, `break` or `continue`. One in a branch that no pixel takes does.
- The neighbors just outside a crop or an odd-sized picture run even if they're in another block.
  Their errors appear only as the reason that a drawn pixel got no answer. Outside the picture their
  u or v is above 1, so `dx(sqrt(1 - u))` gets `?` down its right edge.

### Waste

- A pixel that has returned or stopped is idle for the rest of its block's run.
- `and` and `or` are branches: a pixel that doesn't need the right side is switched off for it.
- The steps of a closing brace are the jump past an `else`, back to a loop's top, or out of a
  helper.
- The waste map is scaled to the pixel that idled longest, so compare two maps by their legends.
- The legend says that some waiting may be for neighbors outside whenever any ran and a drawn pixel
  idled. It doesn't work out whom that pixel waited for.

### Shimmer

- The shifted runs are made only for `shimmer` or `smooth`, so only then can their errors make the
  exit code 1. They end once every pixel in view has stopped.
- Shimmer is worked out in 64-bit floats, with no tolerance. So rounding can decide a value that on
  paper is exactly a tenth, or which of two runs is furthest.
- For blame, each part of a `%` is judged against its own part of the right side.
- A pixel is blamed only for what it works out itself. A neighbor's jump that reaches it through
  `dx`, `dy` or `fwidth` has no line, unless it makes something later in that pixel jump.

### Limits and errors

- Each pixel may take 100,000 steps of its own in each run, unless `--max-steps` says otherwise. The
  command as a whole has no limit, so an endless loop over a megapixel takes minutes.
- The limit on pixels counts each drawn pixel once, even for `shimmer` and `smooth`, and leaves out
  the neighbors just outside. So a run within it can still end with "out of memory", or be killed by
  the system.
- If both `--crop` and `--pixel` are out of place, the refusal names `--crop`. Either is reported
  ahead of too many pixels.
- Only one mistake in a source is reported. Characters are checked first, then the grammar, and then
  names and types, so it may not be the one nearest the top.
- Pixels' errors go to standard error, one line for each kind on each source line, with the first
  pixel and a count. Pixels are counted from 0,0.

### Printing

- Colors aren't gamma-corrected. The preview clamps them to 0 to 1, and the printed values don't.
- `--color` applies only to `preview` and `smooth`.
- A section that's printed by itself has no heading.
- A tab inside a line of source is printed as two spaces.
