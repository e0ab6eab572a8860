import ./spills/mess { Frame, due_in }
import ./tiling/survey { tile_at }
import ./vector { Vector }

fn pours_of(dollops: [(Item, Frame)]) -> List<Pour> {
  dollops.map(((item, frame)) => Pour { tile: tile_at(Vector {}), item, frame })
}

test "a mark says when its dollops land, and what they are" {
  pours = pours_of([(:candle, 12), (:oil, 0), (:tap, 0), (:oil, 0), (:water, 21), (:duck, 22)])
  expect marks_for(pours, 10).map(mark => mark.label())
    == ["Frame 0: bath oil ×2, tap", "Frames 12 to 21: candle, water", "Frame 22: duck"]
  expect marks_for([], 10).is_empty()
}

test "each frame's dollops are all in one mark, and no two marks are too close" (
  dollops: List<(Item, Frame)>,
  gap: u8,
) {
  pours = pours_of(dollops)
  marks = marks_for(pours, gap)
  expect marks.sum(mark => mark.pours.size) == pours.size
  for pour in pours {
    expect marks.count(mark => due_in(mark.pours, pour.frame) == due_in(pours, pour.frame)) == 1
  }

  for i in 1..marks.size {
    expect marks[i].first_frame() - marks[i - 1].first_frame() >= gap
  }
}
