.proscenium {
  container-type: inline-size;
  position: relative;
  overflow: hidden;
  border-radius: 12px;
  box-shadow: 0 0 0 2px #a87c34, 0 16px 48px #0009;
}

.proscenium:has(:focus-visible) { box-shadow: 0 0 0 3px var(--cream); }
svg { display: block; width: 100%; outline: none; cursor: crosshair; touch-action: none; user-select: none; }

.prompt {
  position: absolute;
  margin: 0;
  bottom: 1.2%;
  left: 4.5%;
  color: #ffeec2;
  font: italic 2.6cqw var(--font-heading);
  text-shadow: 0 1px 3px #000;
  pointer-events: none;
}
