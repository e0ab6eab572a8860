import browser
import ../paint/clay
import ../paint/models { Model }
import ../state/hand
import ../state/inputs
import ../tool { Tool, shelf }

pub view Shelf() {
  <div class="shelf" role="group" aria-label="Shelf">
    for i, thing in shelf key i {
      <button
        class="plain"
        aria-pressed={hand.held == thing}
        on.click={inputs.handle(:pick_up(thing))}
      >
        <Figurine model={model_of(thing)}/>
        <span>{thing.label()}</span>
      </button>
    }
  </div>
}

// A plasticine model, as a decoration for some words.
pub view Figurine(model: Model) {
  <canvas
    class="figurine"
    key={model.name}
    width="128"
    height="128"
    aria-hidden="true"
    on.mount={clay.pen_of(element).draw_image(models.picture_of(model), 0, 0, 128, 128)}
  ></canvas>
}

pub table model_of(thing: Tool) -> Model {
  :pour(:water)      => :tumbler
  :pour(:toothpaste) => :tube
  :pour(:paper)      => :paper_roll
  :pour(:oil)        => :bottle
  :pour(:candle)     => :candle
  :pour(:duck)       => :duck
  :pour(:tap)        => :tap
  :pour(:bath_bomb)  => :bath_bomb
  :sponge            => :sponge
  :hand              => :hand
  :elastic           => :elastic
}
