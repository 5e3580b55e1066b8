// One figure, with its label above it and any hint below. Tiles go in a <dl>, which lays them out.
pub view Tile(label: Str, value: Str, hint: Str? = none, ...div) {
  <div class="tile" ...>
    <dt>{label}</dt>
    <dd class="value">{value}</dd>
    if hint is some(words) { <dd class="hint">{words}</dd> }
  </div>
}
