<style>
svg { font: 13px "Helvetica Neue", Helvetica, Arial, sans-serif; color: #26262b }
text, polyline, circle { fill: currentColor }
.paper { color: #fffdf9 }
.title { font-size: 28px; font-weight: bold }
.heading { font-size: 19px; font-weight: bold }
.strong { font-weight: bold }
.small { font-size: 11px }
.quiet { color: #6b6a66 }
.middle { text-anchor: middle }
.end { text-anchor: end }
.grid, .half, .curve, .tick { fill: none; stroke: currentColor }
.grid { color: #e2ded6 }
.half { color: #6b6a66; stroke-dasharray: 4 4 }
.curve { stroke-width: 2.2 }
.tick { stroke-width: 1.2 }
.median { stroke: #fffdf9; stroke-width: 1.5 }
.ahead { opacity: 0.3 }
.young { color: #c96400 }
.adult { color: #0068a8 }
.senior { color: #a23a7c }
.unknown { color: #55555e }
.adopted { color: #5cb28c }
.returned { color: #e9c46a }
.transferred { color: #97aed0 }
.died { color: #55555e }
.in-care { color: #ece7dd }
</style>
