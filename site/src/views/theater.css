.proscenium {
  position: relative;
  overflow: hidden;
  border-radius: 12px;
  box-shadow: 0 0 0 2px #a87c34, 0 16px 48px #0009;
}

svg { display: block; width: 100%; }
