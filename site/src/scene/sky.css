.sky {
  position: absolute;
  inset: 0;
  width: 100%;
  height: 100%;
  background: linear-gradient(#7db9e8, #b5dcf2 45%, #fbe6dc 85%, #fbd5c4);
}

.cloud { fill: #fff; opacity: 0.5; }
