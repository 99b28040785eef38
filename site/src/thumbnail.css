.thumbnail { display: block; width: 100%; height: auto; aspect-ratio: 1; overflow: visible }
rect { vector-effect: non-scaling-stroke }
[data-mark=blank] { fill: var(--blank); stroke: var(--thin-line) }
[data-mark=empty] { fill: var(--cotton); stroke: var(--cotton) }
[data-mark=filled] { fill: var(--indigo); stroke: var(--indigo) }
.waiting { fill: var(--soga); fill-opacity: 0.05; stroke: var(--soga); stroke-width: 2; stroke-dasharray: 5 3 }
.hold { fill: var(--hibiscus); fill-opacity: 0.15; stroke: var(--hibiscus); stroke-width: 5 }
.hold ~ .waiting { stroke: var(--leaf); stroke-width: 4; stroke-dasharray: 7 4 }
