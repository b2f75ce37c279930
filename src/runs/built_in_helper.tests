// The built-in helper, run by itself.
import server/scenarios { CommandResult, run_command }
import ../main

// A load of diploid plants with two markers each, which are packed in one byte.
fn load(block: Int, plants: [u8]) -> List<u8> {
  concat(["load {block} {plants.size} 2\n", plants.flat_map(calls => [u8(2), calls])])
}

test "a helper loads, compares and drops blocks" with scenarios {
  scenarios.run(main.main, autostart: false, () => {
    input = concat([
      load(0, [0x00, 0x21]),
      load(1, [0xf2]),
      "compare 0 0\ncompare 0 1\ndrop 1\n",
      load(2, [0xff]),
      "compare 0 2\n",
    ])

    expect run_command("helper --max-blocks 2", input: input).stdout.lines() == [
      "ready",
      "loaded 0",
      "loaded 1",
      "scores 0 0 250000:2",
      "scores 0 1 0:1 500000:1",
      "dropped 1",
      "loaded 2",
      "scores 0 2 - -",
    ]
  })
}

fn expect_refusal(request: [u8], message: Str) {
  ran = run_command("helper --max-blocks 2", input: concat([load(0, [0]), request]))
  expect ran.exit_code == 2 and ran.stderr.contains(message)
}

test "a helper refuses what it should never be asked" with scenarios {
  scenarios.run(main.main, autostart: false, () => {
    expect_refusal(load(1, [0]) + load(2, [0]), "more blocks than its limit")
    expect_refusal(load(0, [0]), "already loaded")
    expect_refusal("compare 0 1\n", "isn't loaded")
    expect_refusal("drop 0\ncompare 0 0\n", "isn't loaded")
    expect_refusal("drop 1\n", "isn't loaded")
    expect_refusal("load 1 1 2\nx", "in the middle of a block")
    expect_refusal("load 1 1 3\n", "same number of markers")
    expect_refusal(load(1, [0x03]), "record is invalid")
    expect_refusal("peel 1\n", "isn't a request")
  })
}

test "a helper compares mixed ploidies, and has answered all that came before a refusal"
    with scenarios {
  scenarios.run(main.main, autostart: false, () => {
    loads = concat([load(0, [0x11, 0x21]), "load 1 1 2\n", [u8(4), 0x44]])
    confirmed = "ready\nloaded 0\nloaded 1\n"
    input = concat([loads, "compare 0 0\ncompare 0 1\ndrop 1\n"])
    expect run_command("helper --max-blocks 2", input: input) == CommandResult {
      stdout: "{confirmed}scores 0 0 750000:2\nscores 0 1 500000:2 750000:2\ndropped 1\n",
    }

    ran = run_command("helper --max-blocks 2", input: loads + load(2, [0x11]))
    expect ran.exit_code == 2 and ran.stdout == confirmed and ran.stderr.contains("limit")
  })
}
