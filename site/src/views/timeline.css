#chart {
  display: block;
  width: 100%;
  height: 340px;
}
