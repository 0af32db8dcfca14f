# Notes

## Open questions about the spec

- **What becomes of a pixel that asks a switched-off neighbor for a value?** The spec says only that
  it's reported. Here that pixel stops and has no color, since any stand-in, even 0, would look like
  a measurement. The rest of the picture is still drawn.
- **Does an error in one pixel end the run?** Here it stops that pixel alone. Ending the run would
  make the error that's reported depend on the block size.
- **What about a loop that never ends?** The spec gives no limit. Here each pixel may take 100,000
  steps of its own, and `--max-steps` changes that.

## Rules that must always hold

1. A pixel that's switched off never changes a variable and never raises an error.
2. If my texture doesn't compare neighbors, each pixel gets the color or the error that it would get
   running alone, whatever the block size.
3. If I ask for a value from a switched-off neighbor, I'm told so. I never get an old value, or one
   from another pass of a loop.
4. If my neighbor is on the same path as I am, I get the true difference between us.
5. The idle shares are honest: at each step, each pixel of the block counts once, as working or as
   idle, and a texture in which all pixels take the same path wastes nothing.
6. A mistake in my texture is reported with its line. It never crashes or hangs the command, and
   never turns into a color.
