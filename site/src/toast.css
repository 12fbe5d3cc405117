path { stroke-linecap: round; stroke-linejoin: round }
.side { fill: #7d4218; stroke: #7d4218; stroke-width: .05 }
.crumb { fill: #f0c581; stroke: #a85f22; stroke-width: .06 }
.crumb.dry { fill: #c58443; stroke: #8d4c1c }
.butter { fill: #ffe14d }
.shine { fill: none; stroke: #fffbe0; stroke-width: .05 }
.scorch { fill: none; stroke: #ac6a30; stroke-width: .08 }
.mouth { fill: none; stroke: #42240f; stroke-width: .055 }
.eyes { stroke: #42240f; stroke-width: .1 }

.afterimage {
  fill: #a9682e;
  fill-opacity: .3;
  stroke: #8d4c1c;
  stroke-opacity: .5;
  stroke-width: .025;
}

.afterimage.buttered { fill: #ffe14d; fill-opacity: .45 }

.splat {
  scale: 2.1;
  fill: #f7d038;
  stroke: #f7d038;
  stroke-width: .06;
  animation: splat .25s ease-out;
}

@keyframes splat { from { scale: 1 } }
