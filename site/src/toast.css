path { stroke-linecap: round; stroke-linejoin: round }
.side { fill: #7d4218; stroke: #7d4218; stroke-width: .05 }
.crumb { fill: #f0c581; stroke: #a85f22; stroke-width: .06 }
.crumb.dry { fill: #c58443; stroke: #8d4c1c }
.butter { fill: #ffe14d }
.shine { fill: none; stroke: #fffbe0; stroke-width: .05 }
.scorch { fill: none; stroke: #ac6a30; stroke-width: .08 }
.mouth { fill: none; stroke: #42240f; stroke-width: .055 }
.eyes { stroke: #42240f; stroke-width: .1 }
