import ../rules/supplies { Supply }

// A small picture of a supply, as a tub of its paint or a roll of its canvas.
pub view Swatch(supply: Supply) {
  <svg class="swatch" viewBox="0 0 40 40" aria-hidden="true" style.color="{supply.color}">
    match supply.unit.kind {
      :paint => {
        <path class="body" d="M7 11h26l-2 25.5a3 3 0 0 1-3 3H12a3 3 0 0 1-3-3z"/>
        <path class="band" d="M7.7 20h24.6l-.9 11.5H8.6z"/>
        <path class="dab" d="M14 26.5q3-2.5 6-.7t6-.8"/>
        <rect class="body" x="5" y="6" width="30" height="6" rx="2"/>
      }
      :canvas => {
        <path class="body" d="M18 11l17 2v26.5l-17-1z"/>
        <path class="body" d="M6 6v30c0 4.6 17 4.6 17 0V6z"/>
        <ellipse class="band" cx="14.5" cy="6" rx="8.5" ry="3.5"/>
        <ellipse class="body" cx="14.5" cy="6" rx="3.5" ry="1.3"/>
      }
    }
  </svg>
}
