// The ballot boxes on her back.
//
// A watermark is how far up the load the water has come, as the depth that would reach there with
// the boxes at their usual heights. So once they're lashed higher, 2.0 m of water leaves one of
// 1.8 m. `Journey.watermark` works it out.
import ./depth { Depth, is_too_deep, wading_limit }

pub const box_count = 6

// Each box hangs this many decimeters above the one before it.
const stagger = 2

pub type BoxNumber = Int where 1 <= it <= box_count
pub type Condition = dry | wet
pub data BallotBox { number: BoxNumber, condition: Condition }

// How many decimeters a lashing lifts every box, and how many seconds of daylight it takes.
pub table Lashing | lift: Depth | seconds: Int {
  usual           | 0           | 0
  high            | 2           | 30
}

// How high the bottom of a box is above her feet.
pub fn height_of(number: BoxNumber, lashing: Lashing) -> Depth {
  claim if lashing == :usual { result == [18, 20, 22, 24, 26, 28][number - 1] }
  claim if lashing == :high { result == [20, 22, 24, 26, 28, 30][number - 1] }

  wading_limit + lashing.lift + stagger * (number - 1)
}

// Each box is listed once, in order, and is wet just if the watermark is above its usual bottom.
pub spec fn is_report_of(boxes: [BallotBox], watermark: Depth) -> Bool {
  boxes.size == box_count
    and (every i in 0..box_count { boxes[i].number == i + 1 })
    and every box in boxes {
      (box.condition == :wet) == (watermark > height_of(box.number, :usual))
    }
}

// The state of every box.
pub fn inspect(watermark: Depth) -> List<BallotBox> {
  claim is_report_of(result, watermark)

  // Water that she'd agree to step into harms no box, and she's right to fear the rest.
  claim (every box in result { box.condition == :dry }) == not is_too_deep(watermark)

  List.filled_by(box_count, index => {
    number = index + 1
    BallotBox { number, condition: if watermark > height_of(number, :usual) { :wet } else { :dry } }
  })
}

pub fn wet_numbers(boxes: [BallotBox]) -> List<Int> {
  boxes.filter(box => box.condition == :wet).map(box => Int(box.number))
}

pub fn wet_count(watermark: Depth) -> Int {
  claim 0 <= result <= box_count
  claim every number: BoxNumber {
    (number <= result) == (watermark > height_of(number, :usual))
  }

  wet_numbers(inspect(watermark)).size
}

expect wet_numbers(inspect(18)) == []
expect wet_numbers(inspect(19)) == [1] and wet_numbers(inspect(20)) == [1]
expect wet_numbers(inspect(23)) == [1, 2, 3]
expect wet_numbers(inspect(29)) == [1, 2, 3, 4, 5, 6]
