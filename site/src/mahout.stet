// The mahout's advice. He knows only what the player does.
import ./rules/depth { in_meters, is_too_deep }
import ./rules/footing
import ./rules/grid { square_at }
import ./rules/journey { Event, Journey, washout_seconds }
import ./rules/survey { Survey }
import ./rules/vector { Vector }
import ./rules/ways { Way }
import ./words

// What a remark is about. It stays up for its seconds, unless one that's at least as urgent comes.
pub table Topic | urgency: Int | seconds: F64 {
  silence       | 0            | 0.0
  hint          | 1            | 1.5
  danger        | 2            | 1.5
  refusal       | 3            | 2.0
  no_way_back   | 3            | 2.0
  accident      | 4            | 4.0
}

pub data Remark { topic: Topic = :silence, text: Text = "" }

pub type Mahout {
  pub readonly remark: Remark = Remark {},
  seconds_left: F64 = 0.0,
  // The channels that he has said have no known way back.
  warned_of: Set<Int> = Set(),
}

pub fn Mahout.new() -> Mahout { Mahout {} }

// His words for an event. They go by the journey as it is just after that event's tick.
pub fn news_of(event: Event, journey: Journey) -> Remark? {
  match event {
    :refused(square) => {
      depth = journey.wader.charted_depth(square) else panic("she refuses only what she has felt")
      is_downstream = square.row > journey.wader.square.row
      advice = if is_downstream { "Angle her upstream." } else { "Find another way." }
      text = "It's {in_meters(depth)} m there, and she won't step in. {advice}"
      Remark { topic: :refusal, text }
    }
    :soaked => Remark {
      topic: :accident,
      text: "Water over the load! {words.verdict(journey.boxes())}",
    }
    :washed_out => Remark {
      topic: :accident,
      text: "The rapids took her. Walking back cost {washout_seconds} seconds.",
    }
    :sounded(_) | :arrived => none
  }
}

// All that he does in a frame, once its ticks have run. The order matters. The news comes before
// the frame's seconds are counted off, since it happened during them. The advice comes after, so
// that it replaces a remark that has just run out. The warning of no way back comes last, so that
// it can join news from this same frame, and has its full time.
pub fn Mahout.speak_for_frame(
  edit self,
  seconds: F64,
  news: [Remark],
  journey: Journey,
  is_sweeping: Bool,
  survey: Survey,
  ways: [Way?],
) {
  for remark in news { @say(remark) }
  @seconds_left -= seconds
  @say(advice_for(journey, is_sweeping))
  if channel_with_no_way_back(journey, survey, ways) is some(channel) { @warn_once_of(channel) }
}

// On the way out, the channel whose far bank she's standing on, if it has no known way.
fn channel_with_no_way_back(journey: Journey, survey: Survey, ways: [Way?]) -> Int? {
  if journey.stage != :outward { return none }
  bank = try survey.bank_of(journey.wader.square)
  if bank > 0 and ways[bank - 1] is none { bank - 1 } else { none }
}

fn Mahout.warn_once_of(edit self, channel: Int) {
  if @warned_of.has(channel) { return }
  @warned_of.add(channel)
  @say(Remark { topic: :no_way_back, text: "We've no known way back over this channel." })
}

// A remark is dropped while a more urgent one is up. But the warning of no way back comes only
// once, so it's added to news of an accident, which is all that outranks it.
fn Mahout.say(edit self, remark: Remark) {
  if @seconds_left <= 0.0 or remark.topic.urgency >= @remark.topic.urgency {
    @remark = remark
    @seconds_left = remark.topic.seconds
  } else if remark.topic == :no_way_back {
    @remark.text.add(" {remark.text}")
    @seconds_left = max(@seconds_left, remark.topic.seconds)
  }
}

fn advice_for(journey: Journey, is_sweeping: Bool) -> Remark {
  wader = journey.wader
  ahead = square_at(wader.position + Vector.toward(journey.heading) * 2.0)
  is_facing_upstream = journey.heading.sin() < -0.3
  if is_too_deep(wader.depth()) {
    Remark { topic: :danger, text: "She's out of her depth! Make for shallower water." }
  } else if journey.sliding_speed() >= footing.worrying_slide and not is_facing_upstream {
    Remark { topic: :danger, text: "She's sliding! Angle her upstream, toward the bridge." }
  } else if wader.depth() > 0 and not is_sweeping and not wader.soundings.has(ahead) {
    Remark { topic: :hint, text: "She hasn't felt the bed ahead. Sweep her trunk." }
  } else {
    advice_on_setting_off(journey)
  }
}

fn advice_on_setting_off(journey: Journey) -> Remark {
  text = match journey.stage {
    :outward if journey.track_out.size < 4 =>
      "Walk her down to the water. The village is off to the right."
    :homeward if journey.track_home.size < 4 => "The river is up {in_meters(journey.wader.rise)} m. Check the map before you trust your old path."
    else => return Remark {}
  }

  Remark { topic: :hint, text }
}
