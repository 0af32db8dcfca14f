# Textures in Lockstep

`lockstep` shows why a procedural texture is slow or shimmers. You write a function from surface
position to color. It runs blocks of pixels through one instruction stream, as a GPU does, and
switches off those that take another path. Then it prints a preview, a map of the work that
branching wasted, color values, and the idle share of each line. If you ask, it also measures the
shimmer, and names the lines behind it.

    stet build -o tmp/lockstep
    tmp/lockstep examples/disc.texture --size 24x8 --block 4x2 --pixel 12,4

```text
Preview, 24x8 pixels
+------------------------+
|         *+===+         |
|    #%%%%%*+*#%#*++*    |
|  %%%%%%%#***+*#*%%%%%  |
| +#%%%%%#+=+*=*%@@@@%## |
| *#%%%%#****+=+%@@@@%%% |
|  =+**+****##*==+++==+  |
|    #**%***#*++====-    |
|         *#%%##         |
+------------------------+

Work wasted by branching, in 4x2 blocks
+------------------------+
|    @@@@@......@@@@@    |
|    ................    |
|@@..                ..@@|
|@...                ...@|
|@...                ...@|
|@@..                ..@@|
|    ................    |
|    @@@@@......@@@@@    |
+------------------------+
Blank is never idle, and .:-=+*#%@ rises to 57 idle steps.

Colors
pixel     red   green    blue
 12,4  0.7353  0.5719  0.3268

Idle share of each line
line  steps   idle  waste               source
   1                                    fn texture(u, v) {
   2    264   0.0%                        if length(vec(u, v, 0.5) - 0.5) > 0.45 {
   3     16  50.0%   3.4%  #                return 0
   4                                      }
   5     20  20.0%   1.7%                 let sum = 0
   6    240  20.0%  20.3%  ####           for i in 1..5 {
   7    640  20.0%  54.2%  ###########      sum += noise(u * 4 * i, v * 4 * i) / i
   8    160  20.0%  13.6%  ###            }
   9     80  20.0%   6.8%  #              return sum * rgb(0.9, 0.7, 0.4)
  10                                    }
In all, 16.6% idle: 1,888 of 11,360 pixel steps.
```

A *step* is one instruction that a block ran: an operation on one number, a copy or a jump. Each
counts the same, whether it's `+` or `noise`. A line's *idle* is the share of pixels that were
switched off during its steps, and *waste* is that line's part of all the idling.

| To see | Run |
|-|-|
| how large blocks waste work | `tmp/lockstep examples/mandelbrot.texture --block 16x16` |
| a floor that shimmers | `tmp/lockstep examples/floor.texture --show preview` |
| how it should look | `tmp/lockstep examples/floor.texture --show smooth` |
| where it changes too fast | `tmp/lockstep examples/floor_speed.texture --show preview` |
| the cure | `tmp/lockstep examples/floor_filtered.texture --show preview` |
| pixels that ask a switched-off neighbor | `tmp/lockstep examples/rings_broken.texture` |
| a preview in color | `tmp/lockstep examples/marble.texture --color` |
| every pixel's color, to all its digits | `tmp/lockstep examples/marble.texture --show values` |

`--help` lists the options. The exit code is 0 if every pixel got a color, 1 if some stopped, 2 for
a bad texture or option, and 3 if the report couldn't be written. It's 141 if the reader went away,
as with `| head`, and 102 if memory ran out. A megapixel of an example takes up to four seconds, and
about 64 MB.

At most 67,108,864 pixels (8192x8192) are drawn, which takes over 4 GB. More are refused at once,
with exit code 2. With `--crop` only the crop's pixels count, so use it to look at a larger picture.

## Shimmer

`--show shimmer` and `--show smooth` draw the picture 17 times. Run k, from 0 to 16, samples each
pixel (k + ½)/17 of the way across and ((4k + 10) mod 17 + ½)/17 of the way down. Run 8 is the
ordinary picture, and the others are *shifted*. That takes about 17 times as long, more if many
pixels need blaming, and three to four times the memory.

With each color clamped to 0 to 1, a pixel's *smooth color* is the mean of its 17, and `smooth`
draws those as the preview would. Its *shimmer* is the largest difference, in any channel, between
its ordinary and smooth colors. It *shimmers* at 0.1 or more, and `shimmer` draws its whole tenths.

    tmp/lockstep examples/floor.texture --size 32x8 --show shimmer

```text
+--------------------------------+
|45245444542554545544453555564567|
|36354545455654444344547476655444|
|26324554555766777766754554452431|
|75427542744354444445344814581468|
|5 2445144442444444442444416442 7|
|44427444435444444444453444481444|
| 12      1            1      42 |
|74444443544444444444444534444448|
+--------------------------------+
228 of 256 pixels shimmer. Mean 0.4148.
line  pixels  source
   7     228  return (floor(x) + floor(z)) % 2
```

The cure is to average the tiles over each pixel's width:

    tmp/lockstep examples/floor_filtered.texture --size 32x8 --show shimmer

```text
+--------------------------------+
|                                |
|                                |
|                                |
|                                |
|11   11                  11   11|
|                                |
|   1           11           1   |
|                                |
+--------------------------------+
12 of 256 pixels shimmer. Mean 0.0220.
line  pixels  source
   5       8  return 1 - abs(t % 2 - 1)
   -       4
```

The table counts the shimmering pixels by the line to blame. Each is followed, into helpers too,
through its ordinary run and the one whose color is furthest from it (the lowest k on a tie). The
first of these gets the blame, and `-` counts the pixels that meet none:

- a comparison, or a loop's test, that comes out differently
- a `floor`, `fract`, `step`, `smoothstep`, `sin`, `cos`, `noise` or `random` whose answers differ
  by more than ¼
- a `%` whose answers differ by more than a quarter of the size of its ordinary right side

This has two limits:

- **An earlier jump can take the blame,** even if it does nothing to the color. Above, the `%` on
  line 5 jumps, though the `abs` around it joins the pieces up again.
- **17 points can miss fine detail.** A thin line can pass between them, and stripes that repeat 17
  times in a pixel look the same at all of them.

A pixel that stops in any run has no smooth color and no shimmer, and is left out of the total and
the mean. Both sections mark it `?` or `!`, by its ordinary run's error or else that of its lowest
k, and the exit code is 1. Pixels that stop only when shifted are listed after the other errors,
with `(shifted)`. Neighbors answer only within a run, and each run has its own `--max-steps`.

## One patch of a large picture

Shimmer depends on the size that you render at. `--crop X,Y,WxH` draws only the W by H pixels whose
top left is column X, row Y of the picture that `--size` gives. Its time and memory go by the size
of the crop. Here's a patch of the floor near the horizon, at 1920x1080:

    tmp/lockstep examples/floor.texture -s 1920x1080 --crop 400,40,32x8 --show shimmer

```text
+--------------------------------+
|           123321               |
|22222446  1222222222222222222222|
|13431                           |
|                                |
|11111111111111111111111111111111|
|                           13331|
|                     113311     |
|22222222222222223551122222222222|
+--------------------------------+
116 of 256 pixels shimmer. Mean 0.1112.
line  pixels  source
   7     116  return (floor(x) + floor(z)) % 2
```

And here it is after the cure:

    tmp/lockstep examples/floor_filtered.texture -s 1920x1080 --crop 400,40,32x8 --show shimmer

```text
+--------------------------------+
|                 1              |
|     11111                      |
|                                |
|1                               |
|                               1|
|                                |
|                           1    |
|               11111            |
+--------------------------------+
14 of 256 pixels shimmer. Mean 0.0354.
line  pixels  source
   5       9  return 1 - abs(t % 2 - 1)
   -       5
```

Not every patch gains as much. Over the whole picture at this size, the mean falls from 0.0136 to
0.0078, but about as many pixels shimmer: 91,528 before, and 90,149 after.

- A pixel keeps its u and v, and its column and row, in `--pixel` and in errors too.
- Every section covers just the crop, and the default colors are its corners and center. An error
  outside it isn't listed, and doesn't by itself make the exit code 1. But a neighbor just outside
  that's switched off, by an error or otherwise, can stop a pixel of the crop that asks it, and so
  make the exit code 1.
- Blocks stay where they are in the whole picture, and are cut to fit the crop. So a cut block may
  waste less. To see the whole picture's waste, crop along the edges of blocks.
- Pixels outside the crop don't run, with one exception. If the texture compares neighbors and the
  crop cuts a 2x2 quad, the rest of that quad runs too, so that `dx` and `dy` get their usual
  answers. Those pixels aren't shown, but their steps count in the lines' numbers. The map's legend
  gives their idle steps, and warns that the crop's pixels may be waiting for them. Without
  `--crop`, it does the same for the neighbors just outside an odd-sized picture.
- A crop that's malformed, empty or not wholly inside the picture is refused with exit code 2, and
  so is a `--pixel` outside the crop.

## The language

The file defines `fn texture(u, v)`, which returns `rgb(r, g, b)`, or one number for a gray. u goes
from 0 at the left to 1 at the right, and v from the top down. `#` starts a comment.

- **Statements:** `let x = …`, `x = …`, `+=`, `-=`, `*=`, `/=`, `if … { } else if … { } else { }`,
  `while … { }`, `for i in 0..8 { }` (which stops before 8), `break`, `continue` and `return …`.
  Three dots in a row are refused outside a comment, so a range up to .5 is `0.. .5` or `0..0.5`.
- **Values** are numbers, bools and vecs. `vec(x, y, z)` and `rgb(r, g, b)` are the same, and have
  `.x .y .z` or `.r .g .b`. Arithmetic works on each part of a vec, and mixes vecs with numbers.
- **Operators:** `+ - * / %`, `< <= > >= == !=`, and `and`, `or` and `not`. `true`, `false` and `pi`
  are built in.
- **Functions,** as in GLSL: `abs floor fract sqrt exp log sin cos tan atan2 pow min max step clamp
  mix smoothstep dot length normalize`. `noise` is smooth and `random` isn't. Both give 0 to 1, for
  a vec or up to three numbers. `length` and `normalize` square a vec's parts, as GLSL's formula
  does, so they're good for lengths from about 1e-154 to 1e154. Above that the pixel stops, blaming
  `*`. Below it they lose digits, and under about 1e-162 the length is 0.
- **Periods:** `fract(x)` runs from 0 up to, but not including, 1. `a % b` does so up to b, and has
  b's sign, so patterns repeat evenly across 0. Both agree with `floor`: `floor(x) + fract(x)` is x,
  and `floor(a / b) * b + a % b` is a, apart from rounding in the last digits. So `0.5 % 0.1` is 0,
  and `fract(0.3 - 0.1 - 0.2)` is just under 1.
- **Your own functions** go above their callers, as in `fn glow(p: vec, power) { … }`. A parameter
  is a number unless it says `vec` or `bool`.
- **Neighbors:** pixels are paired in 2x2 quads. `dx(e)` is e in the right pixel of the pair minus e
  in the left, `dy(e)` is the lower minus the upper, and `fwidth(e)` is `abs(dx(e)) + abs(dy(e))`. A
  pattern that changes by a whole feature in one pixel will shimmer. Pixels that part at a branch, a
  loop or a call meet again at its end, and can compare values from there on.

A pixel stops, and is reported with its line, if it asks a neighbor that's switched off (`?` in the
preview). It also stops if a result isn't a finite number, as with `1 / 0`, or if it uses up
`--max-steps` (`!`). The other pixels go on.

A neighbor that isn't drawn, at the edge of a crop or of an odd-sized picture, can be missing too.
The error then says `needs a neighbor outside the picture`, or with `--crop`, `outside the crop`.
Those errors are listed and counted apart from the ones about drawn neighbors.

## What's proved, and what's tested

The proofs start at the compiled instructions, and end at the picture and the counts that are handed
to the code that prints them. They hold for any texture that compiles, and any picture size, crop,
block size and step limit. src/proofs/alone.stet, src/proofs/together.stet and src/proofs/tiling.stet say what running a
pixel, a block and a picture means, and the real code is proved to do just that. For every rule
below, compiling your source, the arithmetic and the printing are only tested.

With a crop, "the picture" is the part that's drawn. A texture "compares neighbors" if it uses `dx`,
`dy` or `fwidth`.

**Colors**
- An instruction leaves each switched-off pixel exactly as it was. It changes no variable there and
  raises no error.
- If the texture doesn't compare neighbors, every pixel of the picture ends with the color or the
  error that it gets by running alone.
- If it does, and the block's sides are even, every pixel ends as it does when its 2x2 quad runs
  alone. A block with an odd side cuts some quads, so there the block size can change the result.

**Neighbors**
- A pixel that asks for a difference gets one only if its quad neighbor is in its block and switched
  on for that same instruction. It then gets the difference of their present values, or an error if
  that overflows, and no other variable changes. Otherwise it stops with an error that has the right
  line, axis and reason, and no variable changes.
- Pixels that are switched on together are in the same pass of each loop, and came through the same
  calls.
- Two pixels of a block that come to the same instruction, in the same passes and calls, run it in
  the same step. So a neighbor on the same path is there to answer, if it's in the same block.
- Given a pixel and an axis, its neighbor is called outside the picture, or the crop, just if it
  isn't drawn. That each error is worded for its own pixel is only tested.

**Waste**
- A line's counts are the steps that the blocks ran on it, and the pixels that were on and off at
  each. The totals are those of all the steps, and a pixel's idle steps are those that its block
  took without it.
- If all the pixels that run take the same path, no line and no pixel is ever idle.

Both rules count the neighbors that run just outside a crop or an odd-sized picture. So there can be
waste even though all the pixels that you see take one path.

**Shimmer**
- A pixel that gets a color in all 17 runs has a smooth color and a shimmer, which come from those
  17 colors. Any other pixel has its ordinary run's error, or else that of the first run it stopped
  in.
- Seventeen colors that are equal once clamped give exactly that color, and a shimmer of 0.
- If the texture doesn't compare neighbors, a pixel's smooth color, shimmer, error and line to blame
  are the same for any block size.
- If it does, a pixel's result depends only on the part of its quad that's in its block. Blame
  reruns just that part, and the rerun itself is only tested.
- Asking for `shimmer` or `smooth` doesn't change the picture or the counts that the other sections
  are printed from.
- If every pixel stops in the ordinary run, no shifted run is drawn.

**Crops**
- In each of the 17 runs, a pixel of a crop starts with the same u and v as in the whole picture,
  and ends with the same color or error. That's so even if the texture compares neighbors.
- Its smooth color, shimmer and line to blame are the same as in the whole picture too. Adding up
  the crop's pixels for the total and the table is only tested.
- The blocks hold the crop's pixels, and the rest of their quads if the texture compares neighbors.
  They hold no others, and only their steps are counted.

**Errors**
- Running a picture's pixels ends, with a color or an error for each. It doesn't crash, unless
  memory runs out or a count of steps passes 2^63.
- No run draws more than 67,108,864 pixels. The refusal itself, and that any size up to the limit is
  allowed, are only tested.
- Once the report is written, the exit code is 1 if a pixel of the picture stopped, and 0 if none
  did. With `shimmer` or `smooth`, that includes the shifted runs. That each error is then printed
  is only tested.
- A pixel's symbol is `?` or `!` if it stopped, and never otherwise. That goes for `preview`,
  `smooth` and `shimmer`, with or without `--color`.

**Checked on every run.** The compiler isn't proved, so src/layout.stet checks its output before any
pixel runs, and the proofs above rely on that check. In all the code that a pixel can reach, every
register, helper and address has to exist. A helper has to come before its callers, and be entered
only by a call. Loops have to nest, and jump back only from their last instruction. If a bug in the
compiler broke any of that, the command would crash there, and not draw a wrong picture.

**Only tested.** The first six are compared with a separate, slow model on made-up textures. Those
have vecs, branches, loops, nested calls, `dx` and `dy`, and run at odd and even sizes, with and
without a crop or a low step limit.

- The compiler: that variables, vecs, branches, loops, returns and calls mean what the source says.
- That each step and each error is put down to the right line.
- That a loop or a call in the source becomes one loop or call in the instructions.
- That a `dx` which no pixel can reach, as in an unused helper, doesn't count as comparing
  neighbors.
- Where the 17 points lie, the mean and the shimmer of colors that differ, and which run is
  furthest.
- That the right line is blamed, and that measuring and blaming end and don't crash.
- Reading and refusing `--crop`, the columns and rows that are printed, and that a small crop is
  quick. Its memory was measured by hand.
- That the source which is compiled is the file's text, whatever its line endings.
- That reading and compiling a source ends and doesn't crash, and that the code passes the check.
- What each operator and built-in function works out, and that `fract` and `%` stay in range and
  agree with `floor`. The proofs use the code's own arithmetic.
- The rest of the printing: where each symbol goes, the percentages, the waste map's marks and
  legend, the shimmer's digits, total and table, the colors, and the errors' counts and other words.
