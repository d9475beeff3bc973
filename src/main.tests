// These tests run the real main on a simulated machine.
import server/scenarios { CommandResult, read_file, run_command }

const squares = """
  units cm
  allowance 0
  piece Square
    cut 4
    grain 0,0 0,1
    line 0,0 6,0 6,6 0,6
  """

const coat = "units cm\nallowance 1\npiece Coat\n  grain 0,0 0,1\n  line 0,0 60,0 60,98 0,98\n"

fn with_tool(scene: fn()) {
  files = [("squares", squares), ("broken", "units cm\nsew 2")]
  scenarios.run(main, autostart: false, files: files.map(x => (x.0, x.1.bytes)), scene)
}

// Plans this pattern, with these options.
fn planned(pattern: Str, options: Str) -> CommandResult {
  scenarios.write_file("p.txt", pattern)
  run_command("p.txt --out plan.svg {options}")
}

fn expect_plan(pattern: Str, options: Str, printed: Str) {
  with_tool(() => {
    expect planned(pattern, options) == CommandResult { stdout: "{printed}\n" }
  })
}

fn refusal(exit_code: u8, message: Str) -> CommandResult {
  CommandResult { exit_code, stderr: "cutplan: {message}\n" }
}

// Running the command

test "it saves the drawing, and prints the length to buy" with scenarios {
  with_tool(() => {
    expect run_command("squares -o plan.svg --width 12cm") == CommandResult {
      stdout: "Buy 0.2 m (1/4 yd).\nThe plan has 4 pieces, and is 120 mm long.\n",
    }

    expect read_file("plan.svg") is some(svg) and svg.count("<title>Square</title>") == 4

    // Part of a pixel is no use.
    expect run_command("squares -o plan.svg --width 119.9mm").stdout.contains("240 mm")
  })
}

test "each refusal says what's wrong" with scenarios {
  with_tool(() => {
    expect run_command("squares -o plan.svg -w 2in")
      == refusal(1, "Square needs 60 mm across the grain, and the cloth has 50 mm")
    expect run_command("broken -o plan.svg -w 1m") == refusal(
      1,
      "broken:2: a line begins with units, allowance, piece, cut, grain, fold, line or curve",
    )
    expect run_command("missing -o plan.svg -w 1m")
      == refusal(2, "\"missing\": no such file or folder")
    for width in ["140", "0cm", "21m"] {
      expect run_command("squares -o plan.svg -w {width}")
        == refusal(2, "--width needs a length from 1mm to 20m, such as 140cm or 45in")
    }

    expect run_command("squares").exit_code == 2
    expect read_file("plan.svg") is none

    expect run_command("squares -o ./squares -w 1m")
      == refusal(2, "--out would replace the pattern, ./squares")
    expect read_file("squares") == squares
    expect run_command("squares -o nowhere/plan.svg -w 1m")
      == refusal(3, "\"nowhere/plan.svg\": no such file or folder")
  })
}

test "a width needs its unit, even if the pattern has one" with scenarios {
  with_tool(() => {
    text = "units cm\nallowance 1\npiece Cuff\n  grain 0,0 1,0\n  line 0,0 20,0 20,8 0,8\n"
    expect planned(text, "--width 140")
      == refusal(2, "--width needs a length from 1mm to 20m, such as 140cm or 45in")
  })
}

// Saving the drawing

fn refusal_to_replace(name: Str) -> CommandResult {
  refusal(2, "--out would replace {name}, which isn't a drawing")
}

test "`-o *.txt` doesn't save one pattern's drawing over another pattern" with scenarios {
  with_tool(() => {
    scenarios.write_file("coat.txt", coat)
    scenarios.write_file("dress.txt", squares)
    expect run_command("-w 140cm -o coat.txt dress.txt") == refusal_to_replace("coat.txt")
    expect read_file("coat.txt") == coat and read_file("dress.txt") == squares
  })
}

test "an old drawing is replaced" with scenarios {
  with_tool(() => {
    scenarios.write_file("coat.txt", coat)
    scenarios.write_file("old.svg", "<svg xmlns=\"http://www.w3.org/2000/svg\"></svg>\n")
    expect run_command("-w 140cm -o old.svg coat.txt") == CommandResult {
      stdout: "Buy 1.0 m (1 1/8 yd).\nThe plan has 1 piece, and is 1000 mm long.\n",
    }

    expect read_file("old.svg") is some(svg) and svg.contains("<title>Coat</title>")
  })
}

test "a file is replaced just if it's empty or a drawing, and only by a run that gives a plan" (
  rest: List<u8>,
) with scenarios {
  with_tool(() => {
    for start in ["", "<svg", "<sv", "<SVG", " <svg", "\u{feff}<svg", "<?xml?><svg", "\n", coat] {
      before = concat([start, rest])
      scenarios.write_file("out", before)
      for refused in ["broken -w 1m", "squares -w 2in", "squares -w 0cm", "missing -w 1m"] {
        expect run_command("{refused} -o out").exit_code != 0
        expect scenarios.read_file_bytes("out") == before
      }

      ran = run_command("squares -w 1m -o out --trials 0")
      if before.is_empty() or before.starts_with("<svg") {
        expect ran.exit_code == 0 and read_file("out") is some(svg) and svg.contains(">Square<")
      } else {
        expect ran == refusal_to_replace("out") and scenarios.read_file_bytes("out") == before
      }
    }
  })
}

// Reading a pattern

test "a pattern in meters that was saved on Windows is planned, even with no trials"
    with scenarios {
  text = """
    # Saved on Windows.
    units m
    allowance 0.01
    piece Panel
      cut 2 pairs
      grain 0,0 0,1
      line 0,0 0.48,0 0.48,0.28 0,0.28

    """
  expect_plan(
    "\u{feff}" + text.replace("\n", "\r\n"),
    "--width 1m --trials 0",
    "Buy 0.6 m (3/4 yd).\nThe plan has 4 pieces, and is 600 mm long.",
  )
}

test "a piece with neither a grain line nor a fold is refused" with scenarios {
  with_tool(() => {
    text = "units cm\nallowance 1\npiece Cuff\n  line 0,0 20,0 20,8 0,8\n"
    expect planned(text, "--width 140cm") == refusal(1, "p.txt:3: this piece has no grain line")
  })
}

const two_pieces = """
  units cm
  allowance 1.5

  piece A
    grain 0,0 0,1
    line 0,0 40,0 40,30 0,30
  BETWEEN

  piece B
    grain 0,0 0,1
    line 0,0 40,0 40,20 0,20
  """

test "an allowance that could be for either of two pieces is refused" with scenarios {
  with_tool(() => {
    text = two_pieces.replace("BETWEEN", "\nallowance 0\n# The binding has its own.")
    expect planned(text, "--width 45cm") == refusal(
      1,
      "p.txt:8: this allowance is between two pieces, so indent it inside the piece that it's for",
    )
    expect read_file("plan.svg") is none
  })
}

test "an indented allowance may end its piece" with scenarios {
  expect_plan(
    two_pieces.replace("BETWEEN", "  allowance 0"),
    "--width 45cm",
    "Buy 0.6 m (5/8 yd).\nThe plan has 2 pieces, and is 530 mm long.",
  )
}

test "a half that crosses its fold is refused" with scenarios {
  with_tool(() => {
    back = "units cm\nallowance 1\npiece Back\nfold 0,0 0,40\nline 0,0 25,0 25,60 -3,60 0,40"
    expect planned(back, "--width 140cm --folded")
      == refusal(1, "p.txt:3: this piece has points or handles on both sides of its fold")
  })
}

// One layer

test "on one layer, each piece has its own outline" with scenarios {
  text = """
    units cm
    allowance 1
    piece Panel
      cut 3
      grain 0,0 0,10
      line 0,0 48,0 48,28 0,28
    """
  expect_plan(
    text,
    "--width 50cm",
    """
      Buy 0.9 m (1 yd).
      The plan has 3 pieces, and is 900 mm long.
      """,
  )
}

test "on one layer, a half is planned and drawn as its whole piece" with scenarios {
  with_tool(() => {
    back = "units cm\nallowance 1\npiece Back\ncut 3\n"
    expect planned("{back}fold 0,0 0,60\nline 0,0 24,0 24,60 0,60", "--width 100cm")
      == CommandResult {
        stdout: "Buy 1.3 m (1 3/8 yd).\nThe plan has 3 pieces, and is 1240 mm long.\n",
      }

    of_half = read_file("plan.svg")
    by_hand = "{back}grain 0,0 0,60\nline 0,0 24,0 24,60 0,60 -24,60 -24,0"
    expect planned(by_hand, "--width 100cm").exit_code == 0 and read_file("plan.svg") == of_half
  })
}

test "six L-shaped facings take no more cloth than one is long" with scenarios {
  text = """
    units cm
    allowance 1
    piece Facing
      cut 6
      grain 0,0 1,0
      line 0,0 6,0 6,20 15,20 15,26 0,26
    """
  expect_plan(
    text,
    "--width 140cm",
    "Buy 0.2 m (1/4 yd).\nThe plan has 6 pieces, and is 170 mm long.",
  )
}

test "a square on the bias is as long as its diagonal, with a round allowance at each end"
    with scenarios {
  expect_plan(
    "units cm\nallowance 1\npiece Gusset\n  grain 0,0 1,1\n  line 0,0 10,0 10,10 0,10\n",
    "--width 90cm",
    "Buy 0.2 m (1/4 yd).\nThe plan has 1 piece, and is 162 mm long.",
  )
}

test "a pocket goes in the hollow of a facing" with scenarios {
  text = """
    units cm
    allowance 1
    piece Pocket
      grain 0,0 0,1
      line 0,0 12,0 12,14 0,14
    piece Facing
      grain 0,0 0,1
      line 0,0 8,0 8,25 40,25 40,0 48,0 48,33 0,33
    """
  expect_plan(
    text,
    "--width 50cm --nap",
    "Buy 0.4 m (1/2 yd).\nThe plan has 2 pieces, and is 350 mm long.",
  )
}

test "rounding refuses a 44 in panel on 44 in cloth" with scenarios {
  with_tool(() => {
    text = "units in\nallowance 0\npiece Panel\n  grain 0,0 0,1\n  line 0,0 44,0 44,10 0,10\n"
    expect planned(text, "--width 44in")
      == refusal(1, "Panel needs 1118 mm across the grain, and the cloth has 1117 mm")
  })
}

// Folded cloth, and its opened part

test "on folded cloth, halves lie on the fold, and a pair is one outline" with scenarios {
  text = """
    units cm
    allowance 1.5
    piece Front
      fold 0,0 0,60
      line 0,0 25,0 25,60 0,60
    piece Back
      fold 25,62 25,0
      grain 10,10 10,40
      line 0,0 25,0 25,62 0,62
    piece Sleeve
      cut 1 pair
      grain 0,0 0,10
      line 0,0 36,0 36,55 0,55
    """
  expect_plan(
    text,
    "--width 140cm --folded --nap",
    """
      Buy 1.3 m (1 1/2 yd).
      The plan has 4 pieces, and is 1280 mm long.
      Folded: 1280 mm. Opened out: 0 mm.
      """,
  )
}

test "the cloth beneath a single piece goes unused" with scenarios {
  text = """
    units cm
    allowance 0
    piece Leg
      cut 2 pairs
      grain 0,0 0,10
      line 0,0 50,0 50,80 0,80
    piece Band
      grain 0,0 0,10
      line 0,0 50,0 50,10 0,10
    piece Bib
      grain 0,0 0,10
      line 0,0 50,0 50,20 0,20
    """
  expect_plan(
    text,
    "--width 100cm --folded",
    """
      Buy 1.9 m (2 1/8 yd).
      The plan has 6 pieces, and is 1900 mm long.
      Folded: 1900 mm. Opened out: 0 mm.
      """,
  )
}

test "a piece that's too wide for the folded width goes on an opened part" with scenarios {
  text = """
    units cm
    allowance 1
    piece Bodice
      fold 0,0 0,40
      line 0,0 25,0 25,40 0,40
    piece Skirt
      cut 1 pair
      grain 0,0 0,10
      line 0,0 80,0 80,70 0,70
    """
  expect_plan(
    text,
    "--width 112cm --folded",
    """
      Buy 1.9 m (2 1/8 yd).
      The plan has 3 pieces, and is 1860 mm long.
      Folded: 420 mm. Opened out: 1440 mm.
      """,
  )
}

test "the folded width is rounded down, and a half that's wider is opened out" with scenarios {
  text = """
    units mm
    allowance 0
    piece Panel
      cut 1 pair
      fold 0,0 0,300
      line 0,0 500.3,0 500.3,300 0,300
    """
  expect_plan(
    text,
    "--width 1001mm --folded",
    """
      Buy 0.6 m (3/4 yd).
      The plan has 2 pieces, and is 600 mm long.
      Folded: 0 mm. Opened out: 600 mm.
      """,
  )
}

test "with --folded, only a piece that's too wide for the whole width is refused" with scenarios {
  with_tool(() => {
    expect run_command("squares -o plan.svg -w 60mm --folded").stdout
      .ends_with("Folded: 0 mm. Opened out: 240 mm.\n")
    expect run_command("squares -o plan.svg -w 1mm --folded")
      == refusal(1, "Square needs 60 mm across the grain, and the cloth has 1 mm")
  })
}

// Halves on folded cloth

// The two are the same shape, which would nest if their grain lines pointed the same way.
const opposite_halves = """
  units cm
  allowance 0
  piece Front
    fold 0,0 30,0
    line 0,0 30,0 30,10 40,10 40,20 10,20 10,10 0,10
  piece Back
    fold 0,0 30,0
    grain 20,5 5,5
    line 0,0 30,0 30,10 40,10 40,20 10,20 10,10 0,10
  """

test "with a nap, a half points the way its grain line does, and not its fold" with scenarios {
  expect_plan(
    opposite_halves,
    "--width 40cm --folded --nap",
    """
      Buy 0.8 m (7/8 yd).
      The plan has 2 pieces, and is 800 mm long.
      Folded: 800 mm. Opened out: 0 mm.
      """,
  )
}

test "without a nap, a half may be turned end for end" with scenarios {
  expect_plan(
    opposite_halves,
    "--width 40cm --folded",
    """
      Buy 0.7 m (7/8 yd).
      The plan has 2 pieces, and is 700 mm long.
      Folded: 700 mm. Opened out: 0 mm.
      """,
  )
}

test "a half whose fold is across its grain is opened out on folded cloth" with scenarios {
  text = """
    units cm
    allowance 1
    piece Waistband
      fold 0,0 0,8
      grain 5,4 30,4
      line 0,0 40,0 40,8 0,8
    """
  expect_plan(
    text,
    "--width 140cm --folded",
    """
      Buy 0.9 m (1 yd).
      The plan has 1 piece, and is 820 mm long.
      Folded: 820 mm. Opened out: 0 mm.
      """,
  )
}

test "a pair of halves with a slanted fold is cut through both layers" with scenarios {
  text = """
    units cm
    allowance 0
    piece Gusset
      cut 1 pair
      fold 0,0 10,10
      grain 0,0 0,10
      line 0,0 30.05,0 10,10
    """
  expect_plan(
    text,
    "--width 70cm --folded",
    """
      Buy 0.4 m (3/8 yd).
      The plan has 2 pieces, and is 301 mm long.
      Folded: 301 mm. Opened out: 0 mm.
      """,
  )
}

// Its fold is y = 3x. A sixteenth of an inch isn't a whole number of micrometers.
const slanted_back = "units in\nallowance 0\npiece Back\n  fold 0,0 8,24\n"

test "no line is drawn along a slanted fold in inches" with scenarios {
  with_tool(() => {
    seam = "line 0,0 10,0 18,24 8,24 4.0625,12.1875 1,3"
    expect planned(slanted_back + seam, "--width 140cm --folded").exit_code == 0
    expect read_file("plan.svg") is some(svg)
      and svg.contains(`<path d="M0.001,0 80.323,240.966 722.898,240.966 642.576,0" fill="none"`)
  })
}

test "a point on a slanted fold isn't across it" with scenarios {
  expect_plan(
    slanted_back + "line 0,0 -10,0 -2,24 8,24 4.0625,12.1875 1,3",
    "--width 140cm --folded",
    """
      Buy 0.8 m (7/8 yd).
      The plan has 1 piece, and is 723 mm long.
      Folded: 723 mm. Opened out: 0 mm.
      """,
  )
}

test "an edge along a slanted fold is found, and so is a parallel grain line" with scenarios {
  expect_plan(
    slanted_back + "grain 1,0 5.0625,12.1875\nline 0,0 10,0 14.0625,12.1875 4.0625,12.1875",
    "--width 60cm --folded",
    """
      Buy 0.5 m (1/2 yd).
      The plan has 1 piece, and is 407 mm long.
      Folded: 407 mm. Opened out: 0 mm.
      """,
  )
}

// Cutting two at a time

test "`cut 2` is one outline on folded cloth" with scenarios {
  text = """
    units cm
    allowance 1
    piece Panel
      cut 2
      grain 0,0 0,10
      line 0,0 48,0 48,28 0,28
    """
  expect_plan(
    text,
    "--width 100cm --folded",
    """
      Buy 0.3 m (3/8 yd).
      The plan has 2 pieces, and is 300 mm long.
      Folded: 300 mm. Opened out: 0 mm.
      """,
  )
}

test "`cut 5` is three outlines, with no spare piece" with scenarios {
  text = """
    units cm
    allowance 1
    piece Panel
      cut 5
      grain 0,0 0,10
      line 0,0 48,0 48,28 0,28
    """
  expect_plan(
    text,
    "--width 100cm --folded --nap",
    """
      Buy 0.9 m (1 yd).
      The plan has 5 pieces, and is 900 mm long.
      Folded: 900 mm. Opened out: 0 mm.
      """,
  )
}

test "an opened half is cut two at a time" with scenarios {
  text = """
    units cm
    allowance 1
    piece Waistband
      cut 2
      fold 0,0 0,8
      grain 5,4 30,4
      line 0,0 40,0 40,8 0,8
    """
  expect_plan(
    text,
    "--width 30cm --folded",
    """
      Buy 0.9 m (1 yd).
      The plan has 2 pieces, and is 820 mm long.
      Folded: 820 mm. Opened out: 0 mm.
      """,
  )
}

test "a curved piece is cut two at a time, however its curves are rounded" with scenarios {
  text = """
    units cm
    allowance 1.5
    piece Patch pocket
      cut 2
      grain 4,2 4,12
      line 0,0 18,0 18,16
      curve 18,19 17,20.05 14,20.05
      line 4,20.05
      curve 1,20.05 0,19 0,16
    """
  expect_plan(
    text,
    "--width 50cm --folded --nap",
    """
      Buy 0.3 m (3/8 yd).
      The plan has 2 pieces, and is 231 mm long.
      Folded: 231 mm. Opened out: 0 mm.
      """,
  )
}

test "a half whose seam line ends by repeating its first point is cut two at a time"
    with scenarios {
  text = """
    units cm
    allowance 1
    piece Bow
      cut 2
      fold 0,0 0,1
      grain 0,0 1,0
      line 0,-20 10,-20 10,20 0,20 4,12 0,5 0,-5 4,-12 0,-20
    """
  expect_plan(
    text,
    "--width 90cm --folded --nap",
    """
      Buy 0.3 m (1/4 yd).
      The plan has 2 pieces, and is 220 mm long.
      Folded: 220 mm. Opened out: 0 mm.
      """,
  )
}

test "without a nap, a piece that's the same at both ends is cut two at a time" with scenarios {
  text = """
    units cm
    allowance 1
    piece Collar
      cut 2
      grain 10,3 30,3
      line 0,0 46,0 43,8 3,8
    """
  expect_plan(
    text,
    "--width 20cm --folded",
    """
      Buy 0.5 m (5/8 yd).
      The plan has 2 pieces, and is 480 mm long.
      Folded: 480 mm. Opened out: 0 mm.
      """,
  )
}

test "a piece stays on the top layer if the one beneath would be against the nap" with scenarios {
  text = """
    units cm
    allowance 1
    piece Collar
      cut 2
      grain 10,3 30,3
      line 0,0 46,0 46,7 43,8 3,8 0,7
    """
  expect_plan(
    text,
    "--width 20cm --folded --nap",
    """
      Buy 1.0 m (1 1/8 yd).
      The plan has 2 pieces, and is 960 mm long.
      Folded: 960 mm. Opened out: 0 mm.
      """,
  )
}

test "a lopsided piece stays on the top layer, since only a pair has a mirror image"
    with scenarios {
  text = """
    units cm
    allowance 1
    piece Collar
      cut 2
      grain 10,3 30,3
      line 0,0 46,0 46,7 43,8 0,8
    """
  expect_plan(
    text,
    "--width 20cm --folded",
    """
      Buy 1.0 m (1 1/8 yd).
      The plan has 2 pieces, and is 960 mm long.
      Folded: 960 mm. Opened out: 0 mm.
      """,
  )
}

test "halves on the fold and pieces on the opened part are cut one at a time" with scenarios {
  text = """
    units cm
    allowance 1
    piece Back
      cut 2
      fold 0,0 0,40
      line 0,0 49,0 49,40 0,40
    piece Band
      cut 3
      grain 0,0 0,10
      line 0,0 48,0 48,18 0,18
    piece Skirt
      cut 2
      grain 0,0 0,10
      line 0,0 80,0 80,70 0,70
    """
  expect_plan(
    text,
    "--width 100cm --folded",
    """
      Buy 2.7 m (3 yd).
      The plan has 7 pieces, and is 2680 mm long.
      Folded: 1240 mm. Opened out: 1440 mm.
      """,
  )
}
