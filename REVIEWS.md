# Reviews

## 2027-01-07, of e6d4077 (after `--crop`)

One bug was found.

### Bug: `fract` and `%` are a whole period out just below zero

This is a smooth ramp, turned by 45 degrees. Run it with
`-s 8x8 --show preview --show shimmer --show colors -p 1,1`.

```text
fn texture(u, v) {
  let x = u * sin(pi / 4) - v * cos(pi / 4)
  return 0.55 + (floor(x) + smoothstep(0, 1, fract(x))) / 2
}
```

**The right answer** is 0.5500 at pixel 1,1, and no shimmer. There x is -2.8e-17, and `floor(x)` is
-1. README.md says that the functions are as in GLSL, where `fract(x)` is `x - floor(x)`. That's 1
here, or just under it. With `x - floor(x)` written in its place, the program does print 0.5500 and
"0 of 64 pixels shimmer".

**The program** takes `fract(x)` to be 0, and prints 0.0500. It draws a black line down the
diagonal, says "5 of 64 pixels shimmer", blames line 3, and exits with 0. At 1080x1080, 671 pixels
shimmer where none should. So the tool makes the shimmer that it then blames on the texture.

`x % 1` does the same. For a short case, `let x = 0.3 - 0.1 - 0.2` and then
`return rgb(floor(x), fract(x), x % 2)` gives the values `-1 0 0`. The last two should be 1 and 2,
or just under.

### For the owner to decide

README.md or NOTES.md names each of these gaps. All were tried, and could mislead or hold up a user.
Each source is the body of `texture`.

1. **All of a crop's waste can come from pixels outside it, with no warning.** With
   `-s 8x2 --crop 1,0,3x2`, `if u < 0.1 { for i in 0..100 { } } return dy(v)` is 74.3% idle, and its
   map is all `@`. Only column 0 loops. It's outside the crop, no `dy` in the crop needs it, and the
   legend doesn't mention it. With `return v`, it's 0.0%. The ticket says not to run such pixels.
   Should only the neighbors that can be asked run?
2. **An error outside a crop can still lead to exit code 1.** With the same options,
   `return dx(sqrt(u - 0.1))` stops in column 0, so column 1 gets `?`. That agrees with the whole
   picture, but the ticket and README.md say that an error out there doesn't make the exit code 1.
   The legend also says that column 0 is "outside the picture".
3. **An odd size can stop a sound texture.** At `-s 3x1`, `return dx(sqrt(1 - u))` gets a `?`, and
   nothing says that the neighbor which stopped is outside the picture, or why it stopped.
4. **An endless loop is slow to report.** `while u > 0.1 { v += 1 } return 0` is silent for 20 s
   with `--show shimmer` at the default size. `while true { u += 1 }` takes 11 s at 200x100 without
   shimmer, which would be about 19 minutes at 1920x1080.
5. **Shimmer can miss, and blame can mislead.** At `-s 4x1`, `return step(0.4, fract(u * 68))` has
   no shimmer and a white smooth color, though it's 40% black. At `-s 4x2`, an unused
   `let unused = random(u, v)` takes half the blame from `return step(0.3, u)` on the next line.

### Tried, with no bug found

- A separate model, on 4,000 made-up textures with vecs, helpers, branches, loops, early exits, `dx`
  and `dy`, in random crops with odd and even blocks. Values, error lines, shimmer digits, blame
  and exit codes all agreed. It used the program's `fract` and `%`, and didn't count idle steps.
- Crops that are malformed, empty, at the edge and past it, and in the far corner of the largest
  picture. A 64x32 patch of marble's shimmer in that picture takes 0.01 s and at most 13 MB.
- The build from before `--crop`: all seven examples give the same bytes, with two sets of options.
  Two careful timings put the new build about 2% slower.
- The built-in functions on huge, tiny and negative numbers. `normalize` loses digits on tiny vecs,
  and a huge picture ends with exit code 102, both as README.md says.
- Sources that are empty, cut short or doubled, comments with code or control characters, 3 million
  operators, 100,000 variables, and 50,000 helpers, parameters or `else if`s.
- A link, a folder, a pipe, the program's own output as its input, and a full disk.

## 2027-01-07, of 2d20760 (a second look)

No new bug was found. This review looked where the one above didn't: at idle counts, the grammar,
the printed tables and the options. The code hasn't changed, so the bug above is still open.

### For the owner to decide

1. **A third dot in a range gives a wrong picture, with no warning.** Change `1..5` to `1...5` in
   examples/disc.texture, as Swift or Ruby would write it. The picture is all black, and the exit
   code is 0. It's read as `1 .. .5`, so the loop never runs. `0...8` runs once. That's a legal
   reading, but rule 6 says that a mistake never turns into a color. Should `...` be refused?
2. **`%` and `floor` can be a whole period apart on positive numbers too.** At `-s 65x2 -p 32,0`,
   the ramp `return floor(u / 0.1) * 0.1 + u % 0.1` gives 0.6000 where u is 0.5. With GLSL's formula
   for `mod` in place of the `%`, it gives 0.5000. Python's `%` does as the program does, and
   README.md doesn't say which is meant. This is best settled along with the bug above.
3. **Leaving `--crop` off a huge picture fills memory in silence.** examples/floor.texture at
   `-s 100000x60000`, a size from the ticket's cases, had taken 4.4 GB and printed nothing when it
   was stopped after 12 s. NOTES.md says that no size is refused. Should there be a limit?
4. **One huge block is slow out of proportion.** At `-s 1000x1000`, examples/mandelbrot.texture
   takes 2 to 3.5 s. With `-b 1000x1000` it takes over 40 s, for about four times the pixel steps.
5. **A block that covers the whole picture can still lack neighbors.** With `-s 5x3 -b 5x3`,
   `return fwidth(u)` stops in 7 of the 15 pixels, because a neighbor "is in another block". That
   block is outside the picture. The message's advice, to give the block even sides, is sound.

### Tried, with no bug found

- A separate model that walks the source under a stack of masks, on 12,000 made-up textures, a third
  of which had idle steps. They had random line breaks, comments, semicolons and line endings, and
  only the parentheses that were needed. Sizes, blocks, crops and step limits varied. Each line's
  steps and shares, the bars, the totals, the waste map and its legend, the preview with and without
  `--color`, the colors, and the errors' lines and counts all agreed. The model took from the
  compiler how many steps each construct costs, and on which line.
- 40,000 sources with tokens changed, or with endless loops, dead code and stray exits put in. None
  crashed or hung, and each refusal named a line of the file and printed no report.
- `sin`, `cos`, `tan`, `exp`, `log`, `pow`, `atan2`, `%` and `smoothstep` against Python, on about
  33,000 ordinary inputs each. All were within one unit in the last place, and stopped on the same
  inputs. `random` gave no repeats, and no likeness between neighbors, on four 256x256 grids.
- Seven kinds of nesting and chain, at the limit and 300,000 deep. Refusals start at 999 or 1,000
  levels, just short of NOTES.md's "more than 1,000". Helpers that double their calls 40 times stop
  at the step limit.
- Options that are repeated, joined, misspelled or at their limits. Odd file names, a byte order
  mark, UTF-16 and Latin-1. Closed input and output, and a slow reader on a non-blocking pipe.
- README.md's five printed outputs and its totals at 1920x1080, which match exactly, and its time
  and memory for a square megapixel.
