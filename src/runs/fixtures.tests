// The tests in this folder run the real main on a simulated machine. This is what they share.
import server/scenarios { CommandResult, read_file, run_command, write_file }
import ../main
import ../trials { Trial }

pub const garden = """
  plant,ploidy,calls
  Calcutta 4,2,0012
  Pisang Lilin,2,2210
  Mbwazirume,3,03.3
  1201K-1,4,0124
  """

pub const garden_scores: List<Text> = [
  "plant_a,plant_b,relatedness,shared_markers,failure",
  "Calcutta 4,Pisang Lilin,0.250000,4,",
  "Calcutta 4,Mbwazirume,0.666667,3,",
  "Calcutta 4,1201K-1,0.937500,4,",
  "Pisang Lilin,Mbwazirume,0.333333,3,",
  "Pisang Lilin,1201K-1,0.312500,4,",
  "Mbwazirume,1201K-1,0.750000,3,",
]

pub fn in_garden(scene: fn()) {
  scenarios.run(
    main.main,
    autostart: false,
    files: [("plants.csv", garden), ("/var/tmp/other", "")],
    other_programs: _ => main.main(),
    scene,
  )
}

// Three helpers in turn are killed on the garden's first tile, which has just its first pair.
pub fn score_with_three_kills(options: Str) -> CommandResult {
  team = "--helpers 2 --block-size 2 --max-blocks 3"
  simulate(
    only: [:process_crash],
    replay: "crash(Stdin.read_into, 1), crash(Stdin.read_into, 2), crash(Stdin.read_into, 3)",
    () => run_command("score plants.csv --out out {team} {options}"),
  )
}

pub fn rows_of(path: Str) -> List<Text> {
  (read_file(path) else panic("{path} is missing")).lines().map(line => "{line}")
}

pub fn expect_nothing_written(ran: CommandResult) {
  expect ran.exit_code == 2 and ran.stdout == ""
  expect read_file("out/scores.csv") is none and read_file("out/partners.csv") is none
}

pub const with_failed_sample = """
  plant,ploidy,calls
  A,2,001122001122
  B,2,001122001111
  C,2,22..........
  """

// A plant whose first `called` markers have this call, and whose others have none.
pub fn partly_called(name: Str, call: Str, called: Int, markers: Int) -> Text {
  "{name},2,{call.repeat(called)}{".".repeat(markers - called)}\n"
}

// Its records hold no letters or line breaks, so they can't be mistaken for requests.
pub fn plantation(plant_count: Int) -> Text {
  "plant,ploidy,calls\n" + List.filled_by(plant_count, n => "p{n},2,{n % 3}1\n").join("")
}

pub const mixed_ploidies = """
  plant,ploidy,calls
  A,4,0044
  B,2,2200
  C,3,3300
  D,2,0012
  E,4,4400
  """

pub fn score_mixed(options: Str) -> CommandResult {
  run_command("score - --out out --helpers 1 {options}", input: mixed_ploidies)
}

// Every seventh plant has no calls. As in a plantation, no record can be mistaken for a request.
pub fn plants_of(trial: Trial) -> Text {
  var text = "plant,ploidy,calls\n"
  for n, (_, ploidy) in trial.plants {
    calls = if n % 7 == 6 { ".." } else { "{n % 3}{n / 3 % 3}" }
    text.add("p{n},{ploidy},{calls}\n")
  }

  text
}

// Writes the trial's roles, if it has any, and returns its options.
pub fn options_for(trial: Trial) -> Text {
  var text = "plant,role\n"
  for n, (role, _) in trial.plants { text.add("p{n},{role?.name else "none"}\n") }
  write_file("roles.csv", text)
  role_option = if trial.has_roles { "--roles roles.csv" } else { "" }
  if trial.crosses.is_empty() { role_option } else { "{role_option} --ploidies {trial.list()}" }
}
