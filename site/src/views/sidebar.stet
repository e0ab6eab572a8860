import extra/data_table
import ../captions
import ../state/notebook
import ../twins/replay { Replay }
import ./buttons { TextButton }

pub view Sidebar(shown: Replay) {
  <aside class="slab">
    <h2>"Stretch the elastic"</h2>
    <p>"A wider loop's twins lie farther away, but agree for longer."</p>
    <div class="pair">
      <TextButton command={:tighten}/><TextButton command={:widen} is_main={true}/>
    </div>
    <Trials current={shown.elastic.stretch}/>
  </aside>
}

view Trials(current: Int) {
  live columns = [
    data_table.column("tiles", "Tiles inside", sortable: false),
    data_table.column("nearest", "Nearest twin", sortable: false),
    data_table.column("first_pin", "First pin", sortable: false),
  ]
  live table = data_table.table(notebook.trials, trial => "{trial.stretch}", @columns)

  <data_table.Table table={@table} label="Loops tried" cards={false} class="trials">
    view cell(trial, field) {
      if field == "tiles" {
        <span class.current={trial.stretch == current}>{trial.tiles}</span>
      } else {
        <span>{outcome(trial, field) else "none"}</span>
      }
    }
  </data_table.Table>
}

fn outcome(trial: notebook.Trial, field: Str) -> Text? {
  if field == "nearest" {
    captions.in_tiles(try trial.nearest)
  } else {
    "frame {try trial.first_pin}"
  }
}
