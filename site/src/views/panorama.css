.panorama {
  position: relative;
  min-width: 0;
  overflow: hidden;
  border: 1px solid var(--hairline);
  border-radius: 12px;
  background: var(--panel);
}

.scroller { overflow-x: auto }
svg { display: block; width: 100%; min-width: 860px; max-width: none; user-select: none }
.earth { fill: #171a24 }
.lawn { stroke: #b9c7e0; stroke-width: 4 }
