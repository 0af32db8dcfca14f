# Textures in Lockstep

`lockstep` shows why a procedural texture is slow or shimmers. It's for people who write ray tracers
or shaders. You write a function from surface position to color, in a small language. The command
runs blocks of pixels through one instruction stream, as a GPU does, and switches off those that
take another path. Then it shows you which pixels and which lines wasted work. If you ask, it also
measures the shimmer, and names the lines behind it.

## A first run

This texture, examples/disc.texture, paints a noisy disc on black:

```text
fn texture(u, v) {
  if length(vec(u, v, 0.5) - 0.5) > 0.45 {
    return 0
  }
  let sum = 0
  for i in 1..5 {
    sum += noise(u * 4 * i, v * 4 * i) / i
  }
  return sum * rgb(0.9, 0.7, 0.4)
}
```

Build the command, and draw the texture at 24x8 pixels, in blocks of 4x2:

    stet build -o tmp/lockstep
    tmp/lockstep examples/disc.texture --size 24x8 --block 4x2 --pixel 12,4

```text
Preview, 24x8 pixels
+------------------------+
|         *+===+         |
|    #%%%%%*+*#%#*++*    |
|  %%%%%%%#***+*#*%%%%%  |
| +#%%%%%#+=+*=*%@@@@%## |
| *#%%%%#****+=+%@@@@%%% |
|  =+**+****##*==+++==+  |
|    #**%***#*++====-    |
|         *#%%##         |
+------------------------+

Work wasted by branching, in 4x2 blocks
+------------------------+
|    @@@@@......@@@@@    |
|    ................    |
|@@..                ..@@|
|@...                ...@|
|@...                ...@|
|@@..                ..@@|
|    ................    |
|    @@@@@......@@@@@    |
+------------------------+
Blank is never idle, and .:-=+*#%@ rises to 57 idle steps.

Colors
pixel     red   green    blue
 12,4  0.7353  0.5719  0.3268

Idle share of each line
line  steps   idle  waste               source
   1                                    fn texture(u, v) {
   2    264   0.0%                        if length(vec(u, v, 0.5) - 0.5) > 0.45 {
   3     16  50.0%   3.4%  #                return 0
   4                                      }
   5     20  20.0%   1.7%                 let sum = 0
   6    240  20.0%  20.3%  ####           for i in 1..5 {
   7    640  20.0%  54.2%  ###########      sum += noise(u * 4 * i, v * 4 * i) / i
   8    160  20.0%  13.6%  ###            }
   9     80  20.0%   6.8%  #              return sum * rgb(0.9, 0.7, 0.4)
  10                                    }
In all, 16.6% idle: 1,888 of 11,360 pixel steps.
```

The report has four sections. The preview draws the picture, from dark to bright. The map shows how
long each pixel sat switched off: here the pixels outside the disc return early, and then wait for
the rest of their block. The colors are those of the pixels that you name with `--pixel`.

The last section has a row for each line of the source. A *step* is one instruction that a block
ran: an operation on one number, a copy or a jump. Each counts the same, whether it's `+` or
`noise`. A line's *idle* is the share of pixels that were switched off during its steps, and *waste*
is that line's part of all the idling.

`--show` picks the sections to print, and `--help` lists all the options. Here are more runs to try:

| To see | Run |
|-|-|
| how large blocks waste work | `tmp/lockstep examples/mandelbrot.texture --block 16x16` |
| a floor that shimmers | `tmp/lockstep examples/floor.texture --show preview` |
| how it should look | `tmp/lockstep examples/floor.texture --show smooth` |
| where it changes too fast | `tmp/lockstep examples/floor_speed.texture --show preview` |
| the cure | `tmp/lockstep examples/floor_filtered.texture --show preview` |
| pixels that ask a switched-off neighbor | `tmp/lockstep examples/rings_broken.texture` |
| a preview in color | `tmp/lockstep examples/marble.texture --color` |
| every pixel's color, to all its digits | `tmp/lockstep examples/marble.texture --show values` |

## The language

The file defines `fn texture(u, v)`, which returns `rgb(r, g, b)`, or one number for a gray. u goes
from 0 at the left to 1 at the right, and v from the top down. `#` starts a comment.

- **Statements** are `let x = …`, `x = …`, `+=`, `-=`, `*=`, `/=`, `break`, `continue`, `return …`,
  `if … { } else if … { } else { }`, `while … { }` and `for i in 0..8 { }`, which stops before 8.
  Three dots in a row are refused outside a comment, so a range up to .5 is `0.. .5` or `0..0.5`.
- **Values** are numbers, bools and vecs. `vec(x, y, z)` and `rgb(r, g, b)` are the same, and have
  `.x .y .z` or `.r .g .b`. Arithmetic works on each part of a vec, and mixes vecs with numbers.
- **Operators** are `+ - * / %`, `< <= > >= == !=`, `and`, `or` and `not`. The names `true`, `false`
  and `pi` are built in.
- **Functions** that work as in GLSL are `abs floor fract sqrt exp log sin cos tan atan2 pow min max
  step clamp mix smoothstep dot length normalize`. There's also `noise`, which is smooth, and
  `random`, which isn't. Both give 0 to 1, for a vec or up to three numbers.
- **Lengths** have a limited range. `length` and `normalize` square a vec's parts, as GLSL's formula
  does, so they're good for lengths from about 1e-154 to 1e154. Above that the pixel stops, blaming
  `*`. Below it they lose digits, and under about 1e-162 the length is 0.
- **Periods** repeat evenly across 0. `fract(x)` runs from 0 up to, but not including, 1. `a % b`
  does so up to b, and has b's sign. Both agree with `floor`: `floor(x) + fract(x)` is x, and
  `floor(a / b) * b + a % b` is a, apart from rounding in the last digits. So `0.5 % 0.1` is 0, and
  `fract(0.3 - 0.1 - 0.2)` is just under 1.
- **Your own functions** go above their callers, as in `fn glow(p: vec, power) { … }`. A parameter
  is a number unless it says `vec` or `bool`.
- **Neighbors** are paired in 2x2 *quads*. `dx(e)` is e in the right pixel of the pair minus e in
  the left, `dy(e)` is the lower minus the upper, and `fwidth(e)` is `abs(dx(e)) + abs(dy(e))`. A
  pattern that changes by a whole feature in one pixel will shimmer. Pixels that part at a branch, a
  loop or a call meet again at its end, and can compare values from there on. A texture that uses
  any of these three is said to *compare neighbors*.

A pixel stops, and is reported with its line, if it asks a neighbor that's switched off (`?` in the
preview). It also stops if a result isn't a finite number, as with `1 / 0`, or if it uses up
`--max-steps` (`!`). The other pixels go on.

If a texture compares neighbors and the picture has an odd side, one more column or row runs just
outside it, to fill the last quads. A neighbor there can be missing too, and the error then says
`needs a neighbor outside the picture`, or at the edge of a crop, `outside the crop`. Those errors
are listed and counted apart from the ones about drawn neighbors.

## Measuring shimmer

A texture shimmers where its pattern changes so fast that a pixel's color depends on just which
point of the pixel is sampled.

`--show shimmer` and `--show smooth` draw the picture 17 times. Run k, from 0 to 16, samples each
pixel (k + ½)/17 of the way across and ((4k + 10) mod 17 + ½)/17 of the way down. Run 8 is the
ordinary picture, and the others are *shifted*. That takes about 17 times as long, more if many
pixels need blaming, and three to four times the memory.

With each color clamped to 0 to 1, a pixel's *smooth color* is the mean of its 17, and `smooth`
draws those as the preview would. Its *shimmer* is the largest difference, in any channel, between
its ordinary and smooth colors. It *shimmers* at 0.1 or more, and `shimmer` draws its whole tenths.

    tmp/lockstep examples/floor.texture --size 32x8 --show shimmer

```text
+--------------------------------+
|45245444542554545544453555564567|
|36354545455654444344547476655444|
|26324554555766777766754554452431|
|75427542744354444445344814581468|
|5 2445144442444444442444416442 7|
|44427444435444444444453444481444|
| 12      1            1      42 |
|74444443544444444444444534444448|
+--------------------------------+
228 of 256 pixels shimmer. Mean 0.4148.
line  pixels  source
   7     228  return (floor(x) + floor(z)) % 2
```

The cure is to average the tiles over each pixel's width:

    tmp/lockstep examples/floor_filtered.texture --size 32x8 --show shimmer

```text
+--------------------------------+
|                                |
|                                |
|                                |
|                                |
|11   11                  11   11|
|                                |
|   1           11           1   |
|                                |
+--------------------------------+
12 of 256 pixels shimmer. Mean 0.0220.
line  pixels  source
   5       8  return 1 - abs(t % 2 - 1)
   -       4
```

The table counts the shimmering pixels by the line to blame. Each is followed, into helpers too,
through its ordinary run and the one whose color is furthest from it (the lowest k on a tie). The
first of these gets the blame, and `-` counts the pixels that meet none:

- a comparison, or a loop's test, that comes out differently
- a `floor`, `fract`, `step`, `smoothstep`, `sin`, `cos`, `noise` or `random` whose answers differ
  by more than ¼
- a `%` whose answers differ by more than a quarter of the size of its ordinary right side

This has two limits:

- **An earlier jump can take the blame,** even if it does nothing to the color. Above, the `%` on
  line 5 jumps, though the `abs` around it joins the pieces up again.
- **17 points can miss fine detail.** A thin line can pass between them, and stripes that repeat 17
  times in a pixel look the same at all of them.

A pixel that stops in any run has no smooth color and no shimmer, and is left out of the total and
the mean. Both sections mark it `?` or `!`, by its ordinary run's error or else that of its lowest
k, and the exit code is 1. Pixels that stop only when shifted are listed after the other errors,
with `(shifted)`. Neighbors answer only within a run, and each run has its own `--max-steps`.

## One patch of a large picture

Shimmer depends on the size that you render at. `--crop X,Y,WxH` draws only the W by H pixels whose
top left is column X, row Y of the picture that `--size` gives. Its time and memory go by the size
of the crop. Here's a patch of the floor near the horizon, at 1920x1080:

    tmp/lockstep examples/floor.texture -s 1920x1080 --crop 400,40,32x8 --show shimmer

```text
+--------------------------------+
|           123321               |
|22222446  1222222222222222222222|
|13431                           |
|                                |
|11111111111111111111111111111111|
|                           13331|
|                     113311     |
|22222222222222223551122222222222|
+--------------------------------+
116 of 256 pixels shimmer. Mean 0.1112.
line  pixels  source
   7     116  return (floor(x) + floor(z)) % 2
```

And here it is after the cure:

    tmp/lockstep examples/floor_filtered.texture -s 1920x1080 --crop 400,40,32x8 --show shimmer

```text
+--------------------------------+
|                 1              |
|     11111                      |
|                                |
|1                               |
|                               1|
|                                |
|                           1    |
|               11111            |
+--------------------------------+
14 of 256 pixels shimmer. Mean 0.0354.
line  pixels  source
   5       9  return 1 - abs(t % 2 - 1)
   -       5
```

Not every patch gains as much. Over the whole picture at this size, the mean falls from 0.0136 to
0.0078, but about as many pixels shimmer: 91,528 before, and 90,149 after.

- A pixel keeps its u and v, and its column and row, in `--pixel` and in errors too.
- Every section covers just the crop, and the default colors are its corners and center. An error
  outside it isn't listed, and doesn't by itself make the exit code 1. But a neighbor just outside
  that's switched off, by an error or otherwise, can stop a pixel of the crop that asks it, and so
  make the exit code 1.
- Blocks stay where they are in the whole picture, and are cut to fit the crop. So a cut block may
  waste less. To see the whole picture's waste, crop along the edges of blocks.
- Pixels outside the crop don't run, with one exception. If the texture compares neighbors and the
  crop cuts a 2x2 quad, the rest of that quad runs too, so that `dx` and `dy` get their usual
  answers. Those pixels aren't shown, but their steps count in the lines' numbers. The map's legend
  gives their idle steps, and warns that the crop's pixels may be waiting for them. Without
  `--crop`, it does the same for the neighbors just outside an odd-sized picture.
- A crop that's malformed, empty or not wholly inside the picture is refused with exit code 2, and
  so is a `--pixel` outside the crop.

## Exit codes, time and memory

The exit code is 0 if every pixel got a color, 1 if some stopped, 2 for a bad texture or option, and
3 if the report couldn't be written. It's 141 if the reader went away, as with `| head`, and 102 if
memory ran out.

A megapixel of an example takes up to four seconds, and about 64 MB. One huge block is slow out of
proportion: at 1000x1000, examples/mandelbrot.texture takes at least eight times as long with
`--block 1000x1000`, for about four times the pixel steps.

At most 67,108,864 pixels (8192x8192) are drawn, which takes over 4 GB. More are refused at once,
with exit code 2. With `--crop` only the crop's pixels count, so use it to look at a larger picture.

## What's proved

The proofs start at the compiled instructions, and end at the picture and the counts that are handed
to the code that prints them. They hold for any texture that compiles, and any picture size, crop,
block size and step limit. With a crop, "the picture" below is the part that's drawn.

**Colors.** An instruction leaves each switched-off pixel exactly as it was. If the texture doesn't
compare neighbors, every pixel ends with the color or the error that it gets by running alone. If it
does, and the block's sides are even, every pixel ends as it does when its quad runs alone. A block
with an odd side cuts some quads, so there the block size can change the result.

**Neighbors.** A pixel gets a difference only if its neighbor is in its block and switched on for
the same instruction. It then gets the difference of their present values, or an error if that
overflows, and no other variable changes. Otherwise it stops with the right line, axis and reason,
and no variable changes. Two pixels of a block run an instruction in the same step just if they come
to it in the same pass of each loop and through the same calls. Given the pixel that asked, a
missing neighbor is called outside the picture, or the crop, just if it isn't drawn.

**Waste.** A line's counts are the steps that the blocks ran on it, and the pixels that were on and
off at each. The totals are those of all the steps, and a pixel's idle steps are those that its
block took without it. If all the pixels that run take the same path, no line and no pixel is ever
idle. All of this counts the neighbors that run just outside a crop or an odd-sized picture, so
there can be waste even though all the pixels that you see take one path.

**Shimmer.** A pixel that gets a color in all 17 runs has a smooth color and a shimmer, which come
from those 17 colors. Any other pixel has its ordinary run's error, or else that of the first run it
stopped in. Seventeen colors that are equal once clamped give exactly that color, and no shimmer. If
the texture doesn't compare neighbors, a pixel's smooth color, shimmer, error and line to blame are
the same for any block size. If it does, a pixel's result depends only on the part of its quad
that's in its block. Asking for `shimmer` or `smooth` doesn't change the picture or the counts
behind the other sections. If every pixel stops in the ordinary run, no shifted run is drawn.

**Crops.** In each of the 17 runs, a pixel of a crop has the same u and v as in the whole picture,
and ends with the same color or error, even if the texture compares neighbors. Its smooth color,
shimmer and line to blame are the same too. Only the crop's pixels run and are counted, with the
rest of their quads if the texture compares neighbors.

**Errors.** Running a picture's pixels ends, with a color or an error for each. It doesn't crash,
unless memory runs out or a count of steps passes 2^63. No run draws more than 67,108,864 pixels.
Once the report is written, the exit code is 1 if a pixel of the picture stopped, and 0 if none did.
With `shimmer` or `smooth`, that includes the shifted runs. A pixel's symbol in `preview`, `smooth`
and `shimmer` is `?` or `!` just if it stopped, with or without `--color`.

**The proofs rely on a check that's made on every run.** The compiler isn't proved, so
src/layout.stet checks its output before any pixel runs. In all the code that a pixel can reach,
every register, helper and address has to exist. A helper has to come before its callers, and be
entered only by a call. Loops have to nest, and jump back only from their last instruction. If a bug
in the compiler broke any of that, the command would crash there, and not draw a wrong picture.

## What's only tested

For every rule above, compiling your source, the arithmetic and the printing are only tested.

Some tests compare the program with a separate, slow model, on made-up textures that have vecs,
branches, loops, nested calls, `dx` and `dy`. They run at odd and even sizes, with and without a
crop or a low step limit. They check these things:

- Variables, vecs, branches, loops, returns and calls mean what the source says, and a loop or a
  call in the source becomes one loop or call in the instructions.
- Each step and each error is put down to the right line, and each error about a neighbor is worded
  for its own pixel.
- A `dx` that no pixel can reach, as in an unused helper, doesn't count as comparing neighbors.
- The 17 points lie where they should. The mean and the shimmer of colors that differ are right, and
  so is the choice of the furthest run.
- Blame reruns the pixel's part of its quad, and names the right line. Measuring and blaming end,
  and don't crash.

Other tests check the rest:

- The source that's compiled is the file's text, whatever its line endings. Reading and compiling it
  ends and doesn't crash, and the code passes the check above.
- Each operator and built-in function gives the right answer, and `fract` and `%` stay in range and
  agree with `floor`. The proofs use the code's own arithmetic.
- `--crop` is read, or refused, as it should be. A crop's columns and rows are printed rightly, and
  its pixels add up to its shimmer's total and table. A small crop is quick, but its memory was only
  measured by hand.
- More pixels than the limit are refused, and any size up to it is allowed.
- Each error is printed, with the right count and words. So is the rest of the report: the places of
  the symbols, the colors, the percentages, the waste map's marks and legend, and the shimmer's
  digits, total and table.

## For programmers

Run the proofs with `stet prove --thorough`, and the tests with `stet test --thorough --scripts`.
**With `--scripts`, the tests need over 4 GB of memory,** because test/large.sh draws 8192x8192.

src/main.stet is the command. It has src/compiler.stet turn the source into instructions, and
src/picture.stet cut the picture into blocks, which src/block.stet runs. A module's own tests are
beside it. Those that run the whole command are in src/command/, with a file for each subject. The
slow model is src/model/model.tests, and its comparisons are beside it.

Nothing in src/proofs/ runs. Five of its files say what the program should do, and the claims on the
real code say that it does just that. Each builds on those before it:

| File | What it defines |
|-|-|
| alone.stet | how one pixel runs, with no block and no mask |
| together.stet | how a block runs in lockstep |
| tiling.stet | which pixels run, and in which blocks |
| gathering.stet | what a pixel's 17 runs come to |
| drawing.stet | what a drawn picture's cells hold |

The other six prove what follows from those. This table says where each rule of NOTES.md is proved,
as far as the sections above say that it is. A name such as `quads.f` is `f` in quads.stet, and the
names in bold are in src/proofs/.

| Rule | Where it's proved |
|-|-|
| 1. A switched-off pixel is left alone. | `Block.step` |
| 2. The block size changes no result. | `picture.render`, **`gathering.runs_ignore_block_size`**, `blame.line_ignores_block_size` |
| 3. A difference is true, or refused. | `Block.step`, **`same_pass.same_step_is_same_place`**, **`same_call.same_step_is_same_call`**, **`quads.even_block_ends_as_quad`**, `blame.surroundings_are_enough`, and for "outside", `Complaint.new` |
| 4. The idle shares are honest. | `picture.render`, `Tally`, **`one_path.no_line_is_idle`**, **`one_path.no_pixel_is_idle`** |
| 5. An error is no crash and no color. | `picture.render`, **`in_bounds.can_step`**, `main`, `faults.summarize`, `preview.shade` |
| 6. A smooth color takes all 17 runs. | `survey.of`, **`gathering.no_error_is_lost`**, **`gathering.equal_colors_are_kept`** |
| 7. Shimmer changes no other section. | `main` |
| 8. Cropping moves no pixel. | **`cropping.pixel_is_unchanged`**, **`cropping.runs_are_unchanged`**, **`cropping.blame_is_unchanged`** |
| 9. A small crop is cheap. | **`cropping.little_else_runs`** says which pixels run. The time is only tested. |
| 10. `fract` and `%` agree with `floor`. | It's only tested, in src/arithmetic.tests. |
