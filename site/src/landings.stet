// What the timeline marks: when dollops land, and what they are.
import ./spills/mess { Item, Pour }

// The dollops of one frame, or of several that are too close to mark apart. They're in landing
// order.
pub data Mark { pours: List<Pour> } where not pours.is_empty()

// Each mark begins at least `gap` frames after the one before.
pub fn marks_for(pours: [Pour], gap: Int) -> List<Mark> {
  var marks = List<Mark>()
  for pour in pours.sorted_by(pour => pour.frame) {
    if marks.last() is some(latest) and pour.frame - latest.first_frame() < max(gap, 1) {
      marks[marks.size - 1] = Mark { pours: latest.pours + [pour] }
    } else {
      marks.push(Mark { pours: [pour] })
    }
  }

  marks
}

pub fn Mark.first_frame(self) -> Int { @pours[0].frame }
pub fn Mark.last_frame(self) -> Int { @pours[@pours.size - 1].frame }
pub fn Mark.is_group(self) -> Bool { @first_frame() != @last_frame() }

// Each kind of thing, once.
pub fn Mark.items(self) -> List<Item> { Set.of(@pours.map(pour => pour.item)).keys() }

// Such as "Frame 0: tap, bath oil ×3" or "Frames 10 to 12: water ×2".
pub fn Mark.label(self) -> Text {
  things = @items().map(item => {
    (name, count) = (item.label.lower_ascii(), @pours.count(pour => pour.item == item))
    if count == 1 { name } else { "{name} ×{count}" }
  })

  when = if @is_group() {
    "Frames {@first_frame()} to {@last_frame()}"
  } else {
    "Frame {@first_frame()}"
  }

  "{when}: {things.join(", ")}"
}
