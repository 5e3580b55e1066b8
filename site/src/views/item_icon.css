.item-icon {
  display: inline-grid;
  place-items: center;
  flex: none;
  width: 1.7em;
  height: 1.7em;
  border-radius: 0.5em;
  vertical-align: middle;
  color: light-dark(oklch(0.48 0.15 var(--hue)), oklch(0.84 0.12 var(--hue)));
  background: light-dark(oklch(0.93 0.055 var(--hue)), oklch(0.33 0.06 var(--hue)));
}
