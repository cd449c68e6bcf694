// The scenic journey, and --from, --to, --avoid and --hurry.

import server/scenarios { run_command }
import ../main { with_tool }
import ./helpers { expect_directions, five, saved_with_directions }

test "--directions prints the scenic journey, and what each leg passes" with scenarios {
  directions = """
    Doormat to Open Air, with three changes
    From Doormat, take the Post Office line.
      16 minutes, non-stop.
    At Dither Cross, change to the Call Dentist line.
      28 minutes, through Slipper Corner, Call Dentist By Friday.
    At Kettle Circus, change to the Bank line.
      11 minutes, non-stop.
    At Biscuit Green, change to the Buy Milk line.
      38 minutes, through Dawdle Junction, Teapot End.
    Alight at Open Air. Allow 93 minutes, on six legs.
    """
  expect_directions("", directions, input: five)
}

test "the best journey has the fewest changes" with scenarios {
  directions = """
    Open Air to Bank, with one change
    From Open Air, take the Buy Milk line.
      38 minutes, through Teapot End, Dawdle Junction.
    At Biscuit Green, change to the Bank line.
      13 minutes, non-stop.
    Alight at Bank. Allow 51 minutes, on six legs.
    """
  expect_directions("--from 'open  air' --to BANK", directions, input: five)
}

test "with --hurry it has the fewest minutes, and may change at an unnamed ring" with scenarios {
  asked = "--from 'Open Air' --to Bank --hurry"
  directions = """
    Open Air to Bank, with two changes
    From Open Air, take the Buy Milk line.
      28 minutes, non-stop.
    At Teapot End, change to the Call Dentist line.
      7 minutes, through Dawdle Junction.
    At ring 2, change to the Bank line.
      15 minutes, non-stop.
    Alight at Bank. Allow 50 minutes, on six legs.
    """
  svg = saved_with_directions(asked, directions, input: five)
  expect svg.cut_text("id=\"directions\"").0.count("class=\"change\"") == 2
  expect directions.lines().all(row => svg.contains(">{row.trim()}<"))
}

test "an avoided line is closed, but its interchanges aren't" with scenarios {
  asked = "--from 'Kettle Circus' --avoid 'call dentist' --avoid 'Dry Cleaning'"
  directions = """
    Kettle Circus to Open Air, with one change
    From Kettle Circus, take the Bank line.
      11 minutes, non-stop.
    At Biscuit Green, change to the Buy Milk line.
      38 minutes, through Dawdle Junction, Teapot End.
    Alight at Open Air. Allow 49 minutes, on six legs.
    """
  expect saved_with_directions(asked, directions, input: five).count(">Closed to beetles.<") == 2
}

test "a journey may run from one stop to another" with scenarios {
  directions = """
    Bank to Dry Cleaning, with three changes
    From Bank, take the Bank line.
      18 minutes, non-stop.
    At Kettle Circus, change to the Call Dentist line.
      19 minutes, through Call Dentist By Friday.
    At Sofa Park, change to the Post Office line.
      22 minutes, non-stop.
    At Drizzle Green, change to the Dry Cleaning line.
      8 minutes, non-stop.
    Alight at Dry Cleaning. Allow 67 minutes, on six legs.
    """
  expect_directions("--from Bank --to 'Dry Cleaning'", directions, input: five)
}

test "asking for the usual end gets the best journey, and not the scenic one" with scenarios {
  directions = """
    Doormat to Open Air, with two changes
    From Doormat, take the Post Office line.
      23 minutes, non-stop.
    At Sofa Park, change to the Call Dentist line.
      31 minutes, through Call Dentist By Friday, Kettle Circus.
    At Dawdle Junction, change to the Buy Milk line.
      31 minutes, through Teapot End.
    Alight at Open Air. Allow 85 minutes, on six legs.
    """
  expect_directions("--to 'Open Air'", directions, input: five)
}

test "any one of a journey's options asks for the best journey" with scenarios {
  option = each("--from doormat", "--hurry", "--avoid 'dry cleaning'")
  with_tool(() => {
    expect run_command("{option} --directions", input: five).stdout
      .starts_with("Doormat to Open Air")
    expect run_command("{option} --directions", input: five)
      != run_command("--directions", input: five)
  })
}
