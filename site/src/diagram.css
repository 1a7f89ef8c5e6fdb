.diagram { display: block; max-width: 100%; height: auto }

.ribbon { fill: none; stroke: color-mix(in srgb, var(--indigo) 28%, var(--card)) }
.ribbon.helper { stroke: color-mix(in srgb, var(--gold) 60%, var(--card)) }
.ribbon.draft { stroke-dasharray: 5 4 }

.points {
  font-size: 12px;
  font-weight: 700;
  text-anchor: end;
  dominant-baseline: central;
  fill: var(--foreground);
  stroke: var(--card);
  stroke-width: 3px;
  stroke-linejoin: round;
  paint-order: stroke;
}

.holder {
  display: grid;
  grid-template-columns: minmax(0, 1fr) auto;
  align-content: center;
  align-items: baseline;
  column-gap: 6px;
  box-sizing: border-box;
  height: 100%;
  padding-inline: 10px;
  border: 1.5px solid var(--indigo);
  border-radius: 8px;
  background: var(--indigo-wash);
  line-height: 1.2;
}

.holder.helper { border-color: var(--gold); background: var(--gold-wash) }
.holder.draft { border-style: dashed; background: var(--card) }
.name, .department { overflow: hidden; text-overflow: ellipsis; white-space: nowrap }
.name { font-size: 14px; font-weight: 600 }
.held { font-size: 19px; font-weight: 700; text-align: end; color: var(--indigo) }
.helper .held { color: var(--gold-text) }
.department, .unit { font-size: 11.5px; color: var(--muted-foreground) }
.unit { text-align: end }

.seal circle { fill: var(--card); stroke: var(--vermilion); stroke-width: 2.5 }
.seal circle + circle { stroke-width: 0.75 }
.seal text { font: 700 17px var(--font-heading); fill: var(--vermilion); text-anchor: middle; dominant-baseline: central }
