import ./messes { scene_of }
import ./samples { Sample }

fn is_big_link(dollops: Str) -> Bool { is_big(scene_of("mess_off{dollops}").mess) }

const water = "_0.2.0.2.-5"
const tap = "_6.2.0.2.-5"

test "no ready-made mess is big, even all at once" {
  for sample in Sample.all {
    expect not is_big(sample.poured()) and not is_big(sample.poured().all_at_once())
  }
}

test "two taps, 20 dollops of water or 40 of anything else are just big" {
  expect is_big_link("{tap}_6.0.0.2.7") and not is_big_link(tap) and not is_big_link("")
  (dollop, count) = each((water, 20), ("_3.2.0.2.-5", 40))
  expect is_big_link(dollop.repeat(count)) and not is_big_link(dollop.repeat(count - 1))
}

test "a tap is big if a late duck keeps it playing, but not for being late itself" {
  expect is_big_link("{tap}_5.0.0.2.7.360") and not is_big_link("{tap}.360_5.0.0.2.7")
}
