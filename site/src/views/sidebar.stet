import browser
import extra/data_table
import ../captions
import ../paint/clay
import ../paint/overview
import ../state/lookout
import ../state/notebook
import ../twins/elastic { Elastic }
import ../twins/motion { Motion }
import ../twins/replay { Replay }
import ./buttons { TextButton }
import ./shelf { Figurine }

pub view Sidebar(shown: Replay) {
  <aside class="slab">
    <h2>"Stretch the elastic"</h2>
    <p>"A wider loop's twins lie farther away, but agree for longer."</p>
    <div class="pair">
      <TextButton command={:tighten}/><TextButton command={:widen} is_main={true}/>
    </div>
    <Trials current={shown.elastic.stretch}/>
    <h2>"Where they lie"</h2>
    <Overview placed={shown.elastic} motions={shown.twins.map(twin => twin.motion)}/>
    <label>
      <input
        type="checkbox"
        role="switch"
        checked={lookout.is_aligning}
        on.change={lookout.set_aligning(checked)}
      />
      "Turn twins to face my way"
    </label>
    <p class="legend">
      <Figurine model={:pin}/>
      "A pin's tile is outlined in red, with the other floor's tile dotted over it. Click its caption to look closer."
    </p>
    <p class="legend">
      <Figurine model={:tumbler}/>
      "Pour in any pane to add to all four. The elastic stretches to hold it."
    </p>
  </aside>
}

view Overview(placed: Elastic, motions: [Motion]) {
  <canvas
    key="{placed.x} {placed.y} {placed.stretch}"
    role="img"
    aria-label="A map of your spot and its twins"
    on.mount={overview.paint_map(clay.pen_of(element), placed, motions)}
  ></canvas>
}

view Trials(current: Int) {
  live columns = [
    data_table.column("tiles", "Tiles inside", sortable: false),
    data_table.column("nearest", "Nearest twin", sortable: false),
    data_table.column("first_pin", "First pin", sortable: false),
  ]
  live table = data_table.table(notebook.trials, trial => "{trial.stretch}", @columns)

  <data_table.Table table={@table} label="Loops tried" cards={false} class="trials">
    view cell(trial, field) {
      if field == "tiles" {
        <span class.current={trial.stretch == current}>{trial.tiles}</span>
      } else {
        <span>{outcome(trial, field) else "none"}</span>
      }
    }
  </data_table.Table>
}

fn outcome(trial: notebook.Trial, field: Str) -> Text? {
  if field == "nearest" {
    captions.in_tiles(try trial.nearest)
  } else {
    "frame {try trial.first_pin}"
  }
}
