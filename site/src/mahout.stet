// The mahout's advice. He knows only what the player does.
import ./rules/depth { in_meters, is_too_deep }
import ./rules/footing
import ./rules/grid { square_at }
import ./rules/journey { Event, Journey, washout_seconds }
import ./rules/survey { Survey }
import ./rules/vector { Vector }
import ./rules/ways { Way }
import ./words

// A remark stays up for this many seconds, unless something more pressing comes along.
pub table Urgency | seconds: F64 {
  quiet           | 0.0
  hint            | 1.5
  warning         | 1.5
  refusal         | 2.0
  accident        | 4.0
}

pub data Remark { urgency: Urgency = :quiet, text: Text = "" }

pub type Mahout {
  pub readonly remark: Remark = Remark {},
  seconds_left: F64 = 0.0,
  // The channels that he has said have no known way back.
  warned_of: Set<Int> = Set(),
}

pub fn Mahout.new() -> Mahout { Mahout {} }

pub fn Mahout.notice(edit self, event: Event, journey: Journey) {
  match event {
    :refused(square) => {
      depth = journey.wader.charted_depth(square) else panic("she refuses only what she has felt")
      is_downstream = square.row > journey.wader.square.row
      advice = if is_downstream { "Angle her upstream." } else { "Find another way." }
      @say(:refusal, "It's {in_meters(depth)} m there, and she won't step in. {advice}")
    }
    :soaked => @say(:accident, "Water over the load! {words.verdict(journey.boxes())}")
    :washed_out =>
      @say(:accident, "The rapids took her. Walking back cost {washout_seconds} seconds.")
    :sounded(_) | :arrived => return
  }
}

pub fn Mahout.look_around(edit self, seconds: F64, journey: Journey, is_sweeping: Bool) {
  @seconds_left -= seconds
  advice = advice_for(journey, is_sweeping)
  @say(advice.urgency, advice.text)
}

// He warns of each channel only once, and she may soon be off its bank, so this never waits.
pub fn Mahout.look_back(edit self, journey: Journey, survey: Survey, ways: [Way?]) {
  if journey.stage != :outward { return }
  bank = survey.bank_of(journey.wader.square) else return
  if bank == 0 { return }
  channel = bank - 1
  if ways[channel] is not none or @warned_of.has(channel) { return }
  @warned_of.add(channel)
  warning = "We've no known way back over this channel."
  if @is_too_busy_for(:refusal) {
    @remark.text.add(" {warning}")
    @seconds_left = max(@seconds_left, Urgency.refusal.seconds)
  } else {
    @say(:refusal, warning)
  }
}

fn Mahout.is_too_busy_for(self, urgency: Urgency) -> Bool {
  @seconds_left > 0.0 and Int(urgency) < Int(@remark.urgency)
}

fn Mahout.say(edit self, urgency: Urgency, text: Str) {
  if @is_too_busy_for(urgency) { return }
  @remark = Remark { urgency, text }
  @seconds_left = urgency.seconds
}

fn advice_for(journey: Journey, is_sweeping: Bool) -> Remark {
  wader = journey.wader
  ahead = square_at(wader.position + Vector.toward(journey.heading) * 2.0)
  is_facing_upstream = journey.heading.sin() < -0.3
  if is_too_deep(wader.depth()) {
    Remark { urgency: :warning, text: "She's out of her depth! Make for shallower water." }
  } else if journey.sliding_speed() >= footing.worrying_slide and not is_facing_upstream {
    Remark { urgency: :warning, text: "She's sliding! Angle her upstream, toward the bridge." }
  } else if wader.depth() > 0 and not is_sweeping and not wader.soundings.has(ahead) {
    Remark { urgency: :hint, text: "She hasn't felt the bed ahead. Sweep her trunk." }
  } else {
    advice_on_setting_off(journey)
  }
}

fn advice_on_setting_off(journey: Journey) -> Remark {
  text = match journey.stage {
    :outward if journey.track_out.size < 4 =>
      "Walk her down to the water. The village is off to the right."
    :homeward if journey.track_home.size < 4 => "The river is up {in_meters(journey.wader.rise)} m. Check the map before you trust your old path."
    else => return Remark {}
  }

  Remark { urgency: :hint, text }
}
