// How each width of the elastic has turned out, for the mess and the spot that it's round now.
import fields
import ../spills/mess { Mess }
import ../twins/replay { Replay }
import ../vector { Vector }

pub data Trial { stretch: Int, tiles: Int, nearest: F64?, first_pin: Int? }
pub Trial is fields.Fields

pub var trials: List<Trial> = []
var subject: (Mess, Vector)? = none

pub fn note(made: Mess, shown: Replay) {
  placed = shown.elastic
  if @subject != (made, placed.center()) { @trials = [] }
  @subject = (made, placed.center())
  @trials.retain(trial => trial.stretch != placed.stretch)
  @trials.push(Trial {
    stretch: placed.stretch,
    tiles: placed.tiles().size,
    nearest: shown.twins.first()?.distance,
    first_pin: shown.first_parting(),
  })

  @trials.sort_by(trial => trial.stretch)
}
