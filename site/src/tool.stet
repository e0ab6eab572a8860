// The things on the shelf.
import ./spills/mess { Item }

pub type Tool = pour(Item) | sponge | hand | elastic

pub const shelf: List<Tool> =
  Item.all.map(item => Tool.pour(item)) + [Tool.sponge, Tool.hand, Tool.elastic]

pub fn Tool.label(self) -> Text {
  match self {
    :pour(item) => item.label
    :sponge => "Sponge"
    :hand => "Move"
    :elastic => "Hair elastic"
  }
}

pub table advice(tool: Tool) -> Str {
  :pour(:water)      => "Click or drag to pour. Water runs quickest across the thin tiles."
  :pour(:toothpaste) => "Drag to squeeze out a dam. Nothing gets through it."
  :pour(:paper)      => "Paper soaks up water. While it's dry, it makes a fine fuse."
  :pour(:oil)        => "Bath oil creeps over clay, slides over water, and burns on both."
  :pour(:candle)     => "A candle lights oil or dry paper beside it. Deep water puts it out."
  :pour(:duck)       => "A duck paddles off downstream once it's afloat. It isn't fireproof."
  :pour(:tap)        => "A tap runs for 80 frames, which makes a good pond for a duck."
  :pour(:bath_bomb)  => "Just add water. Its foam smothers any flame."
  :sponge            => "Your mess is back where you poured it. Rub out what you don't want."
  :hand              => "Drag to wander. The pattern never repeats."
  :elastic           => "Draw a loop round your mess, or click to snap one on."
}

// The others are put down one at a time.
pub fn Tool.leaves_a_trail(self) -> Bool {
  self is :sponge | :pour(:water | :oil | :toothpaste | :paper)
}

// These work on the mess as it was poured, so it's wound back and kept still while they're held.
pub fn Tool.stops_time(self) -> Bool { self is :sponge | :elastic }
