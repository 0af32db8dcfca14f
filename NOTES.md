# Notes

## Open questions about the spec

- **What becomes of a pixel that asks a switched-off neighbor for a value?** The spec says only that
  it's reported. Here that pixel stops and has no color, since any stand-in, even 0, would look like
  a measurement. The rest of the picture is still drawn.
- **Does an error in one pixel end the run?** Here it stops that pixel alone. Ending the run would
  make the error that's reported depend on the block size.
- **What about a loop that never ends?** The spec gives no limit. Here each pixel may take 100,000
  steps of its own, and `--max-steps` changes that. The run as a whole has no limit, so an endless
  loop over a megapixel takes minutes, and longer if a block's pixels get stuck one after another.
- **Should pixels run outside an odd-sized picture?** Here they do, as on a GPU, so that the last
  column and row have neighbors. But their u or v is above 1. So `dx(sqrt(1 - u))` gets `?` down its
  right edge, and a texture can show waste though all the pixels in view take one path, which bends
  rule 5. The extra row runs even if there's only a `dx`. The alternatives are to pair the last
  pixel with the one before it, or to refuse odd sizes for a texture that compares neighbors.
- **Is there a largest picture or block?** The spec gives none, so none is refused. A picture takes
  about 64 bytes a pixel, and a block up to 8 bytes for each pixel and instruction. One that's too
  large ends with "out of memory", or is killed by the system. A limit would give a clean refusal.
- **Should `length` and `normalize` be exact for extreme vecs?** Here they square the parts, as
  GLSL's formula does, and the steps count that. Above about 1e154 the pixel stops, blaming `*`.
  Below about 1e-154 they lose digits, and then the length is 0. Scaling first would mend that, but
  would change the steps of every line that uses them.

## Rules that must always hold

1. A pixel that's switched off never changes a variable and never raises an error.
2. If my texture doesn't compare neighbors, each pixel gets the color or the error that it would get
   running alone, whatever the block size.
3. If I ask for a value from a switched-off neighbor, I'm told so. I never get an old value, or one
   from another pass of a loop or another call.
4. If my neighbor is on the same path as I am, I get the true difference between us.
5. The idle shares are honest: at each step, each pixel of the block counts once, as working or as
   idle, and a texture in which all pixels take the same path wastes nothing.
6. A mistake in my texture is reported with its line. It never crashes or hangs the command, and
   never turns into a color.

## Other rules that a user would notice

- A block may have any size. One with an odd side cuts some quads in two, and a pixel that asks
  across the cut stops, as if its neighbor were switched off.
- Blocks at the picture's edge are cut to fit, and the missing pixels don't count as idle.
- If a texture compares neighbors and the picture has an odd side, one more column or row runs just
  outside it. Those pixels count in the lines' numbers, and the map's legend gives their idle steps.
  They aren't shown, and their errors appear only as the reason that a neighbor got no answer.
- A `dx`, `dy` or `fwidth` doesn't count as comparing neighbors if it's in a helper that's never
  called, or follows a `return`, `break` or `continue`. One in a branch that no pixel takes does.
- A pixel that has returned or stopped is idle for the rest of its block's run.
- The waste map is scaled to the pixel that idled longest, so compare two maps by their legends.
- The steps of a closing brace are the jump past an `else`, back to a loop's top, or out of a helper.
- `and` and `or` are branches: a pixel that doesn't need the right side is switched off for it.
- `%` has the sign of its right side, so patterns repeat evenly across 0.
- `smoothstep` with equal edges is a hard step, and not an error.
- Colors aren't gamma-corrected. The preview clamps them to 0 to 1, and the printed values don't.
- A variable keeps its first type, lasts to the end of its braces, and can't hide another. A `for`
  works out its bounds once, and its counter can't be assigned to.
- Line breaks mean nothing to the grammar. A `;` is allowed before or after a statement, and nowhere
  else. A function that can reach its end without a `return` is refused, and so is recursion.
- A line, and a comment on it, ends with LF, CR LF or CR.
- Nesting, or a chain of operators, that's more than 1,000 deep is refused, to protect the stack.
- Only one mistake in a source is reported. Characters are checked first, then the grammar, and then
  names and types, so it may not be the one nearest the top.
- Pixels' errors go to standard error, one line for each kind on each source line, with the first
  pixel and a count. Pixels are counted from 0,0.
- A section that's printed by itself has no heading.
