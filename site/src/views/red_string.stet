// The string itself. Lit strands are drawn a second time, above the price tags but behind the
// facts.
import ./layout { height, width }
import ./spotlight
import ./strands { Strand }

pub view RedString() {
  <svg
    class="string"
    class.dimmed={not spotlight.lit_strands.is_empty()}
    viewBox="0 0 {width} {height}"
    preserveAspectRatio="none"
    aria-hidden="true"
  >
    for strand in spotlight.strands key strand { <Thread strand={strand}/> }
  </svg>
  <svg class="lit" viewBox="0 0 {width} {height}" preserveAspectRatio="none" aria-hidden="true">
    for strand in spotlight.lit_strands key strand { <Thread strand={strand}/> }
  </svg>
}

view Thread(strand: Strand) {
  <g class={strand.kind.name}>
    if strand.kind == :loose {
      <path class="yarn" d={strand.path()}/>
    } else {
      <path class="shadow" d={strand.path()} pathLength="1"/>
      <path class="yarn" d={strand.path()} pathLength="1"/>
    }
  </g>
}
