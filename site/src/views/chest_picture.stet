// A treasure chest, whose lid swings up as it appears if it's open.
pub view ChestPicture(is_open: Bool) {
  <svg viewBox="0 0 120 104" class.open={is_open} aria-hidden="true">
    <ellipse class="shadow" cx="60" cy="97" rx="50" ry="5"/>
    if is_open {
      <g class="raised-lid">
        <path class="inside" d="M16 58 L10 24 Q10 12 24 12 H96 Q110 12 110 24 L104 58 Z"/>
        <path class="rim" d="M19 56 L14 25 Q14 16 25 16 H95 Q106 16 106 25 L101 56"/>
      </g>
      <path
        class="metal"
        d="M19 60 Q22 47 33 48 Q38 38 50 42 Q60 33 70 42 Q83 39 87 49 Q98 48 101 60 Z"
      />
      <path class="ruby" d="M35 44 L40 38 H49 L54 44 L44.5 55 Z"/>
      <path class="jade" d="M70 47 L76 39 L83 47 L76 56 Z"/>
      <path class="glint" d="M62 19 L64 25 L70 27 L64 29 L62 35 L60 29 L54 27 L60 25 Z"/>
    } else {
      <path class="wood" d="M16 58 V48 Q16 26 38 26 H82 Q104 26 104 48 V58 Z"/>
      <path class="metal" d="M28 58 V28 Q32 26 37 26 V58 Z M83 58 V26 Q88 26 92 28 V58 Z"/>
    }
    <rect class="wood" x="16" y="58" width="88" height="38" rx="4"/>
    <path class="plank" d="M17 74 H103 M17 85 H103"/>
    <path class="metal" d="M28 60 H37 V96 H28 Z M83 60 H92 V96 H83 Z"/>
    <rect class="metal" x="13" y="56" width="94" height="8" rx="2"/>
    <rect class="metal" x="51" y="56" width="18" height="21" rx="4"/>
    <path class="keyhole" d="M60 64 V70"/>
  </svg>
}
