// Why the program can't do what it was asked.

pub type Refusal = unknown_station(Text) | unknown_line(Text) | all_done | same_place | no_journey

pub fn Refusal.message(self) -> Text {
  match self {
    :unknown_station(typed) => "there's no station called \"{typed}\" on this map"
    :unknown_line(typed) => "there's no line called \"{typed}\" on this map"
    :all_done => "every errand is done, so the door is clear"
    :same_place => "the journey starts and ends at the same place"
    :no_journey => "there's no journey that keeps off the avoided lines"
  }
}
