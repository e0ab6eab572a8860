import ../state/inputs
import ./shelf { Figurine }

pub view Welcome() {
  <section class="welcome slab" aria-label="Welcome">
    <h2>"This floor never repeats."</h2>
    <ol>
      <li><Figurine model={:bottle}/>"Make a small mess on it."</li>
      <li>
        <Figurine model={:elastic}/>
        "Loop it, and it's copied to other spots with the very same tiles."
      </li>
      <li>
        <Figurine model={:singed_duck}/>
        "They play in step, until something crosses a tile that differs."
      </li>
    </ol>
    <div class="row">
      <button class="clay main" on.click={inputs.handle(:command(:find_twins))}>
        "Loop this one"
      </button>
      <button class="clay" on.click={inputs.handle(:command(:mop_up))}>"Make my own"</button>
    </div>
  </section>
}
