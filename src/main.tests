// These tests run the real main on a simulated machine.
import server/scenarios { CommandResult, run_command, start_command }

const ramp = `fn texture(u, v) { return u }`

fn with_texture(source: Str, scene: fn()) {
  scenarios.run(main, autostart: false, files: [("in", source)], scene)
}

fn refusal(message: Str) -> CommandResult {
  CommandResult { exit_code: 2, stderr: "lockstep: {message}\n" }
}

test "the preview goes from dark to bright" with scenarios {
  with_texture(ramp, () => {
    expected = CommandResult { stdout: " .:-=+*#%@\n .:-=+*#%@\n" }
    expect run_command("in --size 10x2") == expected
    expect run_command("- --size 10x2", input: ramp) == expected
  })
}

test "a texture that can't be read or compiled is refused" with scenarios {
  with_texture("fn texture(u, v) \{\n  return w\n}", () => {
    expect run_command("in") == refusal("line 2: there's no variable `w` here")
    expect run_command("x") == refusal(`"x": no such file or folder`)
    scenarios.write_file("binary", [u8(0xff)])
    expect run_command("binary") == refusal("the texture isn't UTF-8 text")
  })
}

test "an option that's out of range is refused" with scenarios {
  with_texture(ramp, () => {
    for option in [
      "--size 0x4",
      "--size 8",
      "--block 2x-2",
      "--block 2x99999999999",
      "--max-steps 0",
    ] {
      refused = run_command("in {option}")
      expect refused.exit_code == 2 and refused.stdout == ""
      expect refused.stderr.contains(option.cut(' ').0)
    }
  })
}

test "a reader that goes away ends the tool with 141" with scenarios {
  with_texture(ramp, () => {
    process = start_command("in")
    process.close_output()
    expect process.wait_for_exit(1m) == 141
  })
}
