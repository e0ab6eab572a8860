import ../state/work

// The status is always there, so that a screen reader hears its words arrive.
pub view Working() {
  <div role="status">
    if work.is_announced { <p>"Working…"</p> }
  </div>
}
