// Runs the command, to test the sources and the options that it refuses with exit code 2.
import server/scenarios { CommandResult, run_command }
import ../area { Side }
import ../helpers { texture_of }
import ../main { LineEnding, joined, ramp, with_texture }
import ../samples

fn refusal(message: Str) -> CommandResult {
  CommandResult { exit_code: 2, stderr: "lockstep: {message}\n" }
}

test "a texture that can't be read or compiled is refused" with scenarios {
  with_texture(texture_of(["return w"]), () => {
    expect run_command("in") == refusal("line 2: there's no variable `w` here")
    expect run_command("x") == refusal(`"x": no such file or folder`)
    scenarios.write_file("binary", [u8(0xff)])
    expect run_command("binary") == refusal("line 1: this isn't UTF-8 text")
    scenarios.write_file("latin1", concat([ramp, "\n\n# 45", [u8(0xb0)], "\n"]))
    expect run_command("latin1") == refusal("line 3: this isn't UTF-8 text")
  })
}

test "a mistake in types has its line, where lines end with CR LF" with scenarios {
  source = texture_of(["let p = vec(u, v, 0)", `if p { return 1 }`, "return 0"])
  with_texture(source.replace("\n", "\r\n"), () => {
    expect run_command("in") == refusal("line 3: expected a bool, but this is a vec")
  })
}

test "a range with a third dot is refused" with scenarios {
  source = texture_of(["let sum = 0", "for i in 1...5 \{", "  sum += 0.1", "}", "return sum"])
  with_texture(source, () => {
    expect run_command("in -s 2x1")
      == refusal("line 3: too many dots: a range is written with `..`, as in `0..8`")
  })
}

// There's one for each stage that can refuse a source: decoding, tokens, grammar, names and types.
const faulty_lines: List<List<u8>> = [
  concat(["# ", [u8(0xb0)]]),
  concat(["# ", [u8(0xe2), 0x82]]),
  concat(["$"]),
  concat(["let 5"]),
  concat(["u = nowhere"]),
  concat(["u = true"]),
]

test "any mistake is reported with its line" (seed: u32, position: u16, ending: LineEnding)
    with scenarios {
  lines = samples.make_up(seed, compares: true).source.lines().map(line => "{line} # é")
  openings = List.filled_by(lines.size, index => index).filter(index => lines[index].contains("\{"))
  above = openings[position % openings.size] + 1
  with_texture("", () => {
    for faulty in faulty_lines {
      input = concat([
        joined(lines[..above], [ending]),
        faulty,
        ending.text,
        joined(lines[above..], [ending]),
      ])
      refused = run_command("-", input: input)
      expect refused.exit_code == 2 and refused.stdout == ""
      expect refused.stderr.starts_with("lockstep: line {above + 1}: ")
    }
  })
}

test "an option that's out of range is refused" with scenarios {
  with_texture(ramp, () => {
    for option in [
      "--size 0x4",
      "--size 8",
      "--block 2x-2",
      "--block 2x99999999999",
      "--max-steps 0",
      "--pixel 64,0",
      "--pixel 0,32",
      "--pixel 3",
      "--show all",
    ] {
      refused = run_command("in {option}")
      expect refused.exit_code == 2 and refused.stdout == ""
      expect refused.stderr.contains(option.cut(' ').0)
    }
  })
}

test "a crop that's malformed, empty or not inside the picture is refused" with scenarios {
  with_texture(ramp, () => {
    for crop in [
      "4x3", "3,4x3", "3,1", "3,1,4", "3,1,4,3", "3,1,1,4x3", "3,1,4x3,", ",1,4x3", "-1,1,4x3",
      "3,1.0,4x3", "3,1,0x3", "3,1,4x0", "5,0,4x4", "0,1,8x4", "8,0,1x1", "0,4,1x1",
      "72057594037927936,0,2147483647x1", "0,99999999999999999999,1x1", "5,0,4x4 -p 0,0",
    ] {
      refused = run_command("in -s 8x4 --crop {crop}")
      expect refused.exit_code == 2 and refused.stdout == ""
      expect refused.stderr.lines()[0].contains("--crop")
    }
  })
}

test "a --pixel is refused just if it's outside the crop" with scenarios {
  with_texture(ramp, () => {
    for y in 0..=4 {
      for x in 0..=8 {
        ran = run_command("in -s 8x4 --crop 3,1,4x2 -p {x},{y}")
        if 3 <= x <= 6 and 1 <= y <= 2 {
          expect ran.exit_code == 0 and ran.stdout.contains("{x},{y}  {(F64(x) + 0.5) / 8.0}")
        } else {
          expect ran.exit_code == 2 and ran.stdout == ""
          expect ran.stderr == "lockstep: --pixel is outside the crop (see --help)\n"
        }
      }
    }

    refused = run_command("in -s 8x4 --crop 3,1,4x3 -p 2,1")
    expect refused.exit_code == 2 and refused.stdout == "" and refused.stderr.contains("--pixel")
  })
}

const too_large = refusal(
  "won't draw more than 67,108,864 pixels (8192x8192): use --crop to draw fewer (see --help)"
)

test "a picture that's too large to draw is refused" with scenarios {
  with_texture(ramp, () => {
    expect run_command("in -s 8193x8192 --show lines") == too_large
  })
}

// There's no file x, so a size that's allowed gets as far as looking for it, and no further.
test "a picture or a crop is refused at once, just if it has more pixels than the limit" (
  width: Side,
) with scenarios {
  with_texture(ramp, () => {
    for across in [width, 1 + width % 20_000, 8192] {
      for down in [67_108_864 / across, 67_108_864 / across + 1, 2_147_483_647] {
        if down == 0 { continue }
        expected = if across * down > 67_108_864 {
          too_large
        } else {
          refusal(`"x": no such file or folder`)
        }

        expect run_command("x -s {across}x{down}") == expected
        expect run_command("x -s 2147483647x2147483647 --crop 0,0,{down}x{across}") == expected
      }
    }
  })
}
