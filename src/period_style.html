<style>
.curve.before, .key-line.before { stroke-dasharray: 6 3 }
.key-line { stroke: currentColor; stroke-width: 2.2 }
.median.before { fill: #fffdf9; stroke: currentColor; stroke-width: 2 }
</style>
