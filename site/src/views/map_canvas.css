.map {
  display: block;
  width: 100%;
  height: auto;
  aspect-ratio: 1;
}
