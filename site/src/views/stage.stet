import ../state/projector
import ./pane { Pane }

pub view Stage() {
  live twin_count = projector.showing?.twins.size else 0

  <div class="stage" class.four={@twin_count > 0}>
    <figure><Pane twin={none} label="Your spot"/></figure>
    for number in 0..@twin_count {
      <figure><Pane twin={number} label="Twin {number + 1}"/></figure>
    }
  </div>
}
