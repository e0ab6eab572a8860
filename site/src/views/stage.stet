// The panes, with their captions.
import ../captions { Fate }
import ../spills/stuff { Stuff }
import ../state/bathroom
import ../state/commands
import ../state/inputs
import ../state/projector
import ../twins/replay { Replay, Twin }
import ./pane { Pane }
import ./shelf { Figurine }

pub view Stage() {
  <div class="stage" class.four={projector.on_timeline is not none}>
    <figure>
      <Pane twin={none} label="Your spot"/>
      if projector.in_panes is some(shown) {
        <DuckNews contents={projector.stills[0].now}/>
        <HomeCaption shown={shown}/>
      }
    </figure>
    if projector.in_panes is some(shown) {
      for number, twin in shown.twins key number {
        <figure>
          <Pane twin={number} label="Twin {number + 1}"/>
          <DuckNews contents={projector.stills[number + 1].now}/>
          <TwinCaption number={number} twin={twin}/>
        </figure>
      }
    }
  </div>
}

view HomeCaption(shown: Replay) {
  // While the sign is up, a stroke may have stretched the elastic further than the panes show.
  live left_out = bathroom.made.mess.pours.count(pour => bathroom.made.leaves_out(pour.tile))
  live has_no_pin = shown.first_parting() is none and not projector.is_previewing

  <figcaption class.crowded={@has_no_pin and @left_out > 0}>
    <h2>"Your spot"</h2>
    if @has_no_pin {
      <p class="hint">
        if commands.is_possible(:tighten) {
          "No pin. Pour more water, or Tighten."
        } else {
          "No pin. Pour more water."
        }
      </p>
    }

    if @left_out > 0 {
      <p class="note">
        "This leaves out {@left_out.with_noun("dollop", "dollops")} beyond the elastic."
      </p>
    } else if not @has_no_pin {
      <p class="note">"In the twins, gray tiles are the ones that differ from yours."</p>
    }
  </figcaption>
}

view TwinCaption(number: Int, twin: Twin) {
  <figcaption>
    <h2>"Twin {number + 1} " <small>{captions.whereabouts(twin)}</small></h2>
    if twin.parting_by(projector.frame) is some(parting) {
      <button
        class="plain verdict parted"
        data-tip="Go to that frame, and look closer"
        on.click={inputs.handle(:inspect(parting))}
      >
        {captions.what_happened(parting)}
      </button>
    } else if projector.frame < projector.last_frame or projector.is_previewing {
      <p class="verdict">"In step with yours, drop for drop."</p>
    } else {
      <p class="verdict">{captions.ending_in_step(twin)}</p>
    }
  </figcaption>
}

view DuckNews(contents: [Stuff]) {
  <div class="duck-news">
    for fate in Fate.all {
      news = captions.duck_news(contents, fate) else continue
      <p class="fate {fate.name}">
        <Figurine model={if fate == :on_fire { :singed_duck } else { :duck }}/>{news}
      </p>
    }
  </div>
}
