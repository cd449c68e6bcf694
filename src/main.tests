// What the command prints or saves, and how it refuses. commands/ has the tests of each feature.

import server/scenarios { CommandResult, run_command }
import ./commands/helpers { five }

pub fn with_tool(scene: fn()) { scenarios.run(main, autostart: false, scene) }

test "--out saves what would have been printed" with scenarios {
  with_tool(() => {
    expect run_command("bank -o map.svg") == CommandResult {}
    expect scenarios.read_file("map.svg") == run_command("bank").stdout
    expect run_command("bank -o nowhere/map.svg").exit_code == 1
  })
}

test "--directions with -o saves the map too, and prints nothing if it can't" with scenarios {
  with_tool(() => {
    expect run_command("bank --directions -o map.svg") == run_command("bank --directions")
    expect scenarios.read_file("map.svg") == run_command("bank").stdout
    unsaved = run_command("bank --directions -o nowhere/map.svg")
    expect unsaved.exit_code == 1 and unsaved.stdout == ""
  })
}

test "mistakes are refused" with scenarios {
  with_tool(() => {
    expect run_command("", input: " \n") == CommandResult {
      exit_code: 2,
      stderr: "doormat: no errands were given, so the door is clear\n",
    }

    too_windy = run_command("bank --wind 11")
    expect too_windy.exit_code == 2
      and too_windy.stdout == ""
      and too_windy.stderr.contains("0 to 10")
  })
}

test "each refusal has its exit code, and its own words" with scenarios {
  (asked, exit_code, reason) = each(
    ("--done getahaircut", 2, "there's no line called \"getahaircut\" on this map"),
    ("bank vet --from 'open air'", 2, "the journey starts and ends at the same place"),
    ("bank --directions -o nowhere/map.svg", 1, "\"nowhere/map.svg\": no such file or folder"),
  )
  with_tool(() => {
    expect run_command(asked, input: "gym\nget a hair cut\nget a haircut\n")
      == CommandResult { exit_code, stderr: "doormat: {reason}\n" }
  })
}

test "a refusal says why, prints nothing and leaves the -o file alone" with scenarios {
  (asked, exit_code, reason) = each(
    ("--avoid 'Call Dentist'", 1, "no journey"),
    ("--avoid 'call the dentist'", 1, "no journey"),
    ("--avoid 'Post Office'", 1, "no journey"),
    ("--to Narnia --directions", 2, "Narnia"),
    ("--from ' nar\"ni\u{200d}a  \\'", 2, " nar\"ni\u{200d}a  \\"),
    ("--avoid 'Call Dentist' --avoid 'Bank line'", 2, "Bank line"),
    ("--from 'open air' --avoid 'Buy Milk'", 2, "same place"),
    ("--done Narnia", 2, "Narnia"),
    ("--done Bank --done ' bank  TOMORROW'", 2, " bank  TOMORROW"),
    ("--done 'Dry Cleaning' --to 'Dry Cleaning Tomorrow' --directions", 2, "Dry Cleaning Tomorrow"),
    ("--done 'Dry Cleaning' --avoid 'dry cleaning'", 2, "dry cleaning"),
    ("--done 'Post Office' --avoid 'Call Dentist'", 1, "no journey"),
  )
  with_tool(() => {
    refusal = run_command(asked, input: five)
    expect refusal.exit_code == exit_code
      and refusal.stdout == ""
      and refusal.stderr.contains(reason)
    scenarios.write_file("map.svg", "yesterday")
    expect run_command("{asked} -o map.svg", input: five) == refusal
    expect scenarios.read_file("map.svg") == "yesterday"
  })
}
