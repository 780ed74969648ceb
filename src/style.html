<style>
text { font: 13px 'Helvetica Neue', Helvetica, Arial, sans-serif; fill: #1f2933 }
.title { font-size: 24px; font-weight: 700 }
.heading { font-size: 14px; font-weight: 700 }
.note { font-size: 12px; fill: #616e7c }
.middle { text-anchor: middle }
.end { text-anchor: end }
.paper { fill: #fff }
.grid { stroke: #1f2933; stroke-opacity: .08 }
.edge { fill: none; stroke: #b8c1cc }
.line { fill: none; stroke: currentColor; stroke-linejoin: round; stroke-linecap: round }
.overlaid { stroke-opacity: .6 }
.overlaid.window { stroke-width: 1.4 }
.solid { fill: currentColor }
.band { fill: currentColor; fill-opacity: .3 }
.window { color: #0f9d6b }
.band.window { fill-opacity: .16 }
.card { fill: currentColor; fill-opacity: .06; stroke: currentColor }
.figure { font-size: 32px; font-weight: 700; fill: currentColor }
.unmet { color: #c92a2a }
text.unmet { font-weight: 700; fill: currentColor }
.stretch { color: #1864ab }
.outside { color: #aab4c0 }
.defrost { color: #e03131 }
.recovery { color: #f59f00 }
.door { color: #ae3ec9 }
.missing { color: #495057 }
.power { color: #27415e }
.shelf0 { color: #c2571a }
.shelf1 { color: #1c7ed6 }
.shelf2 { color: #5f3dc4 }
.shelf3 { color: #0b7285 }
.shelf4 { color: #c2255c }
.shelf5 { color: #66801a }
</style>
