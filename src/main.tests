// These tests run the real main on a simulated machine.
import server/scenarios { CommandResult, read_file, run_command, write_file }
import ./fixtures { goblet_text }

fn with_tool(scene: fn()) {
  scenarios.run(
    main,
    autostart: false,
    files: [
      ("ball", "sphere 0,0,0,20"),
      ("goblet", goblet_text),
      ("bubble", "sphere 0,0,0,20\ncut sphere 0,0,5,10"),
      ("dimple", "sphere 0,0,0,20\ncut sphere 13,-15,2,1.5"),
      ("typo", "sphere 0,0,0,20\nspeer 0,0,9,20"),
      ("tumbler", "# A tumbler\nturn ~30,0 40,80\n"),
      ("fluted", "turn 0,0 ~30,0 30,50\nblend 4\ncut tube 30,0,20,5 ~30,0,40,5\n"),
      ("mistyped", "turn 28,0 40,110\n# The height is mistyped\npour up 40,100\n"),
      ("leaky", "pour up 40,110\nturn 28,0 40,110\n\npour down 28,0\n"),
      ("twice", "turn 28,0 40,110\npour up 40,110\npour up 20,110\n"),
      ("sealed", "turn 28,0 40,110\ncut turn 20,50 20,60\npour up 20,50\n"),
      ("dish", "turn 10,0 40,10\npour up 40,10\n"),
      ("air", "sphere 0,0,0,20\ncut sphere 0,0,0,30"),
    ],
    scene,
  )
}

// By hand, the goblet's surface is 6,807 mm², and the hollow under it is 829.
test "a mold that releases" with scenarios {
  set_time_limit(120s)
  stdout = """
    The mold releases in 3 pieces.

    Piece  Pull               Takes  Only it frees  Under 2° draft
    A      to the front   3,008 mm²      1,406 mm²       1,088 mm²
    B      to the back    2,962 mm²      1,401 mm²       1,067 mm²
    C      straight down    808 mm²        808 mm²         364 mm²

    """
  with_tool(() => {
    expect run_command("goblet out --detail 20") == CommandResult { stdout }
  })
}

// By hand, each half of the ball is 2,513 mm², and the bubble is 1,257.
test "a mold that locks" with scenarios {
  set_time_limit(120s)
  stdout = """
    The mold locks: with 2 pieces, 1,236 mm² is trapped in 1 undercut.

    Piece  Pull               Takes  Only it frees  Under 5° draft
    A      straight up    2,484 mm²      2,377 mm²         240 mm²
    B      straight down  2,507 mm²      2,416 mm²         224 mm²

    Undercut       Area  Near x,y,z
    1         1,236 mm²  -4,0,-4

    """
  with_tool(() => {
    expect run_command("bubble out.svg --detail 20 --draft 5")
      == CommandResult { exit_code: 1, stdout }
    expect run_command("goblet out.svg --detail 10 --pieces 2").exit_code == 1
  })
}

test "a dimple that the grid misses is planned for" with scenarios {
  with_tool(() => {
    outcome = run_command("dimple out --detail 3")
    expect outcome.exit_code == 0 and outcome.stdout.contains("toward the right")
  })
}

fn refusal(message: Str) -> CommandResult {
  CommandResult { exit_code: 2, stderr: "mold-release: {message}\n" }
}

test "bad input is refused" with scenarios {
  with_tool(() => {
    expect run_command("x out") == refusal("\"x\": no such file or folder")
    expect run_command("typo out")
      == refusal("line 2: expected sphere, tube, turn, cut, blend or pour")
    expect run_command("air out --detail 5")
      == refusal("no surface was found: the model is all cut away, or needs more --detail")
    for option in ["--pieces 0", "--pieces 9", "--detail 0", "--detail 501", "--draft 91"] {
      expect run_command("ball out {option}").exit_code == 2
    }
  })
}

test "a model with no surface gets no report and no picture" with scenarios {
  with_tool(() => {
    outcome = run_command("air out.svg --detail 20")
    expect outcome.exit_code == 2 and outcome.stdout == "" and outcome.stderr.contains("no surface")
    expect read_file("out.svg") is none
  })
}

test "a picture that can't be saved is named, and no report is printed" with scenarios {
  with_tool(() => {
    outcome = run_command("ball missing/mold.svg --detail 5")
    expect outcome.exit_code == 3 and outcome.stdout == ""
    expect outcome.stderr.contains("missing/mold.svg") and read_file("missing/mold.svg") is none
  })
}

test "a ~ on an end is refused, with no report and no picture" with scenarios {
  reason = "an end has no corner to round, so the first and last points can't have a ~"
  with_tool(() => {
    expect run_command("tumbler out --detail 20") == refusal("line 2: {reason}")
    expect run_command("fluted out --detail 20") == refusal("line 3: {reason}")
    expect read_file("out") is none
  })
}

test "an opening that can't be poured through is refused, with no report and no picture"
    with scenarios {
  closed = "this opening has no open sample of its own: check its height, or try more --detail"
  opposed = "this opening faces the other way from an earlier one, so the slip would run out"
  with_tool(() => {
    expect run_command("{each("mistyped", "twice", "sealed")} out --detail 20")
      == refusal("line 3: {closed}")
    expect run_command("leaky out --detail 20") == refusal("line 4: {opposed}")
    expect read_file("out") is none
  })
}

test "the picture is saved, but never over the model" with scenarios {
  set_time_limit(120s)
  with_tool(() => {
    expect run_command("ball ball") == refusal("\"ball\": the picture would overwrite the model")
    expect read_file("ball") == "sphere 0,0,0,20"
    expect run_command("ball missing/out --detail 5").exit_code == 3
    expect run_command("ball out --detail 5").exit_code == 0
    expect read_file("out") is some(picture) and picture.contains("The mold releases in 2 pieces.")
  })
}

test "the picture replaces an old one, but not the model under another name" with scenarios {
  set_time_limit(120s)
  with_tool(() => {
    expect run_command("ball ./ball")
      == refusal("\"./ball\": the picture would overwrite the model")
    write_file("old.SVG", "<svg/>\n")
    expect run_command("ball old.SVG --detail 3").exit_code == 0
    expect read_file("old.SVG") is some(picture) and picture.contains("The mold releases")
  })
}

test "the picture doesn't replace a second model" with scenarios {
  with_tool(() => {
    expect run_command("ball dish --detail 3")
      == refusal("\"dish\": the picture would overwrite a file whose name doesn't end in .svg")
    expect read_file("dish") == "turn 10,0 40,10\npour up 40,10\n"
  })
}

test "a bad entry of --pulls is quoted, with no report and no picture" with scenarios {
  with_tool(() => {
    for (list, entry) in [
      ("front,180/90", "180/90"),
      ("", ""),
      ("front,", ""),
      ("front,,back", ""),
      ("360", "360"),
      ("-30,150", "-30"),
      ("-x", "-x"),
      ("up,sideways", "sideways"),
    ] {
      expect run_command("ball out --pulls={list}")
        == refusal("--pulls has \"{entry}\", but expected {pull_forms}")
    }

    expect read_file("out") is none
  })
}

test "more pulls than --pieces allows are refused, with no report and no picture" with scenarios {
  with_tool(() => {
    expect run_command("ball out --pulls front,back,down --pieces 2")
      == refusal("--pulls has 3 entries, but --pieces allows only 2")
    expect run_command("ball out --pulls 0,72,144,216,288")
      == refusal("--pulls has 5 entries, but --pieces allows only 4")
    expect read_file("out") is none
  })
}

test "an option that's given twice is refused, with no report and no picture" with scenarios {
  with_tool(() => {
    for (options, name) in [
      ("--pulls front --pulls back --pieces 2", "--pulls"),
      ("--pieces 2 --draft 3 --pieces=3", "--pieces"),
      ("--draft=2 --draft=2", "--draft"),
      ("--detail 2", "--detail"),
    ] {
      outcome = run_command("--detail 3 ball out {options}")
      expect outcome.exit_code == 2 and outcome.stdout == ""
      expect outcome.stderr.contains("{name} was given twice")
    }

    expect read_file("out") is none
  })
}

test "the picture gives named pulls in the usual words" with scenarios {
  with_tool(() => {
    expect run_command("ball out --detail 3 --pulls 217/-20,37/20 --pieces 2").exit_code == 0
    picture = read_file("out") else panic("it was saved")
    legend = picture.split_text("Pulls ").list()[1..].map(rest => "{rest.cut(':').0}")
    expect legend == [
      "to the back, 37° toward the left, 20° down",
      "to the front, 37° toward the right, 20° up",
    ]
  })
}

fn left_out_note(entry: Int, words: Str) -> Text {
  reason = "since it frees nothing that the mold's pieces can't"
  "mold-release: entry {entry} of --pulls ({words}) is left out, {reason}\n"
}

test "a named pull that frees nothing of its own is left out, with a note" with scenarios {
  with_tool(() => {
    alone = run_command("ball out.svg --detail 3 --pulls front,back --pieces 2")
    expect alone.exit_code == 0 and alone.stderr == ""
    stderr = left_out_note(2, "to the front") + left_out_note(4, "straight up")
    expect run_command("ball out.svg --detail 3 --pulls front,0,back,up")
      == CommandResult { ..alone, stderr }
  })
}

test "a mold whose only pull frees nothing locks with no pieces" with scenarios {
  with_tool(() => {
    outcome = run_command("dish out --detail 3 --pulls up --pieces 1")
    expect outcome.exit_code == 1 and outcome.stdout.starts_with("The mold locks: with 0 pieces")
    expect outcome.stderr == left_out_note(1, "straight up")
    expect read_file("out") is some(picture) and picture.contains("class='trapped'")
  })
}
