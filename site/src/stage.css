.stage { position: relative; overflow: hidden; min-height: 0; }
.realms { position: absolute; inset: 0; width: 100%; height: 100%; }
