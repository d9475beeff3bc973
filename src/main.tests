// These tests run the real main on a simulated machine.
import server/scenarios { CommandResult, read_file, run_command }

const squares = """
  units cm
  allowance 0
  piece Square
    cut 4
    grain 0,0 0,1
    line 0,0 6,0 6,6 0,6
  """

fn with_tool(scene: fn()) {
  files = [("squares", squares), ("broken", "units cm\nsew 2")]
  scenarios.run(main, autostart: false, files: files.map(x => (x.0, x.1.bytes)), scene)
}

fn refusal(exit_code: u8, message: Str) -> CommandResult {
  CommandResult { exit_code, stderr: "cutplan: {message}\n" }
}

test "it saves the drawing, and prints the length to buy" with scenarios {
  with_tool(() => {
    expect run_command("squares -o plan.svg --width 12cm") == CommandResult {
      stdout: "Buy 0.2 m (1/4 yd).\nThe plan has 4 pieces, and is 120 mm long.\n",
    }

    expect read_file("plan.svg") is some(svg) and svg.count("<title>Square</title>") == 4

    // Part of a pixel is no use.
    expect run_command("squares -o plan.svg --width 119.9mm").stdout.contains("240 mm")
  })
}

test "each refusal says what's wrong" with scenarios {
  with_tool(() => {
    expect run_command("squares -o plan.svg -w 2in")
      == refusal(1, "Square needs 60 mm across the grain, and the cloth has 50 mm")
    expect run_command("broken -o plan.svg -w 1m") == refusal(
      1,
      "broken:2: a line begins with units, allowance, piece, cut, grain, fold, line or curve",
    )
    expect run_command("missing -o plan.svg -w 1m")
      == refusal(2, "\"missing\": no such file or folder")
    for width in ["140", "0cm", "21m"] {
      expect run_command("squares -o plan.svg -w {width}")
        == refusal(2, "--width needs a length from 1mm to 20m, such as 140cm or 45in")
    }

    expect run_command("squares").exit_code == 2
    expect read_file("plan.svg") is none

    expect run_command("squares -o ./squares -w 1m")
      == refusal(2, "--out would replace the pattern")
    expect read_file("squares") == squares
    expect run_command("squares -o nowhere/plan.svg -w 1m")
      == refusal(3, "\"nowhere/plan.svg\": no such file or folder")
  })
}

// Plans this pattern, with these options.
fn planned(pattern: Str, options: Str) -> CommandResult {
  scenarios.write_file("p.txt", pattern)
  run_command("p.txt --out plan.svg {options}")
}

test "on one layer, a half is planned and drawn as its whole piece" with scenarios {
  with_tool(() => {
    back = "units cm\nallowance 1\npiece Back\ncut 3\n"
    expect planned("{back}fold 0,0 0,60\nline 0,0 24,0 24,60 0,60", "--width 100cm")
      == CommandResult {
        stdout: "Buy 1.3 m (1 3/8 yd).\nThe plan has 3 pieces, and is 1240 mm long.\n",
      }

    of_half = read_file("plan.svg")
    by_hand = "{back}grain 0,0 0,60\nline 0,0 24,0 24,60 0,60 -24,60 -24,0"
    expect planned(by_hand, "--width 100cm").exit_code == 0 and read_file("plan.svg") == of_half
  })
}

test "a half that crosses its fold is refused" with scenarios {
  with_tool(() => {
    back = "units cm\nallowance 1\npiece Back\nfold 0,0 0,40\nline 0,0 25,0 25,60 -3,60 0,40"
    expect planned(back, "--width 140cm")
      == refusal(1, "p.txt:3: this piece has points or handles on both sides of its fold")
  })
}
