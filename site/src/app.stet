import ./views/pane { Pane }

view Page() {
  <main><Pane/></main>
}
