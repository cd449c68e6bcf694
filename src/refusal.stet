// Why the program can't do what it was asked.

import io

pub type Refusal =
  | argument_not_utf8
  | unreadable(io.Error)
  | no_errands
  | unknown_station(Text)
  | unknown_line(Text)
  | all_done
  | same_place
  | no_journey
  | unwritable(io.Error)

pub fn Refusal.message(self) -> Text {
  match self {
    :argument_not_utf8 => "an errand isn't UTF-8 text"
    :unreadable(error) | :unwritable(error) => "{error}"
    :no_errands => "no errands were given, so the door is clear"
    :unknown_station(typed) => "there's no station called \"{typed}\" on this map"
    :unknown_line(typed) => "there's no line called \"{typed}\" on this map"
    :all_done => "every errand is done, so the door is clear"
    :same_place => "the journey starts and ends at the same place"
    :no_journey => "there's no journey that keeps off the avoided lines"
  }
}

// It's 2 for a mistake in what was given, and 1 if a fair request couldn't be met.
pub fn Refusal.exit_code(self) -> u8 {
  match self {
    :argument_not_utf8 | :unreadable(_) | :no_errands => 2
    :unknown_station(_) | :unknown_line(_) | :all_done | :same_place => 2
    :no_journey | :unwritable(_) => 1
  }
}
