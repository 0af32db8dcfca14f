#!/bin/sh
# Runs the built program, $PROGRAM, on a large picture, an endless loop and huge sources.
#
# Warning: one run draws the most pixels that are allowed, and needs over 4 GB of memory.
set -eu
. "$(dirname "$0")/expect.sh"

cat > specks <<'END'
fn texture(u, v) {
  let n = 0
  while n < noise(u * 9, v * 9) * 12 {
    if random(u, v, n) < 0.02 { return rgb(u, n, sqrt(v - 0.01)) }
    n += 1
  }
  return n / 12
}
END

# Keeps what the last run printed under its block's name, and compares that with the run in 1x1.
expect_same_as_1x1() {
  mv out "$1.out"
  mv err "$1.err"
  cmp 1x1.out "$1.out"
  cmp 1x1.err "$1.err"
}

# The colors and the errors are the same to the last digit, whatever the block size.
for block in 1x1 8x4 37x11 5000x5000; do
  expect_exit 1 "$PROGRAM" specks --size 640x480 --block $block --show values
  expect_same_as_1x1 $block
done
[ "$(wc -l < 1x1.out)" -eq 307200 ]
grep -q 'line 4: square root of a negative number' 1x1.err

# So are the shimmer, its blame and the smooth colors.
for block in 1x1 37x11 5000x5000; do
  expect_exit 1 "$PROGRAM" specks --size 320x240 --block $block --color --show shimmer --show smooth
  expect_same_as_1x1 $block
done
grep -q 'line 4: square root of a negative number, .* (shifted)$' 1x1.err

# A large crop has the whole picture's values, though its edges cut blocks and quads.
echo 'fn texture(u, v) { return fwidth(noise(u * 9, v * 9)) }' > ridges
"$PROGRAM" ridges --size 640x480 --show values |
  awk '$1 >= 101 && $1 < 501 && $2 >= 51 && $2 < 351' > whole.out
"$PROGRAM" ridges --size 640x480 --crop 101,51,400x300 --show values > crop.out
[ "$(wc -l < crop.out)" -eq 120000 ]
cmp whole.out crop.out

# A small crop is quick in the far corner of the largest picture, even in the largest even block.
for block in 8x4 2147483646x2147483646; do
  timeout 20 "$PROGRAM" ridges --size 2147483647x2147483647 --crop 2147483583,2147483615,64x32 \
    --block $block --show preview --show waste --show colors --show lines --show shimmer > out
  grep -q '^2147483646,2147483646 ' out
  grep -q ' of 2,048 pixels shimmer' out
done

echo 'fn texture(u, v) { return random(u, v) + dx(u) }' > static
"$PROGRAM" static --size 1001x1001 --show shimmer > out
grep -q ' of 1,002,001 pixels shimmer' out

echo 'fn texture(u, v) { return fwidth(u * v) }' > slope
"$PROGRAM" slope --size 1921x1081 > out
grep -q 'In all, 0.0% idle' out

# The most pixels that are allowed are drawn, and a picture far past that is refused at once.
echo 'Warning: drawing 8192x8192 pixels, which needs over 4 GB of memory.' >&2
expect_exit 0 "$PROGRAM" slope --size 8192x8192 --show colors
grep -q '^8191,8191 ' out

expect_exit 2 timeout 20 "$PROGRAM" slope --size 100000x60000
[ ! -s out ]
grep -q '67,108,864 pixels .* --crop' err

echo 'fn texture(u, v) { while true { u += 1 } }' > endless
expect_exit 1 "$PROGRAM" endless
grep -q 'limit of --max-steps, at pixel 0,0 and 2047 more' err

mv err ordinary.err
expect_exit 1 "$PROGRAM" endless --show shimmer
cmp ordinary.err err

repeat() { awk -v text="$1" -v count="$2" 'BEGIN { while (count-- > 0) printf "%s", text }'; }

# The deepest nesting that's allowed fits on the stack, and a much deeper tree is refused.
echo "fn texture(u, v) { $(repeat 'if u < 2 { ' 998) u = $(repeat 'sin(' 998) u $(repeat ')' 998)
  $(repeat '}' 998) return u }" > deep
"$PROGRAM" deep > out

# The check of the layout stays quick on many loops, and on deep ones.
echo "fn texture(u, v) { $(repeat 'while u > 2 { ' 998) $(repeat 'while v > 2 { break } ' 50000)
  $(repeat '}' 998) return u }" > loops
"$PROGRAM" loops --show preview > out

echo "fn texture(u, v) { return 0 $(repeat '+ 1' 200000) }" > long
expect_exit 2 "$PROGRAM" long
grep -q 'too long for one expression' err
