<style>
  text { font-family: Helvetica, Arial, "Liberation Sans", sans-serif; font-size: 13px; fill: #1f2d3d }
  polygon, polyline { stroke-linejoin: round; stroke-linecap: round }
  polyline { fill: none }
  .title { font-size: 26px; font-weight: bold }
  .heading { font-size: 16px; font-weight: bold }
  .letter { font-size: 14px; font-weight: bold }
  .small { font-size: 11px; fill: #526173 }
  .divider { stroke: #c9d2dc }
  .card { fill: #f6f8fa; stroke: #c9d2dc }
  .right { fill: #e9f7ee; stroke: #1d7a43; stroke-width: 2.5 }
  .choice { stroke: #1f2d3d; stroke-width: 1.5 }
  .face { stroke: #1f3a56; stroke-width: 1.3 }
  .hidden { stroke: #1f3a56; stroke-width: 0.9; stroke-opacity: 0.55; stroke-dasharray: 3 3.5 }
  .sheet { fill-opacity: 0.6; stroke: #c48a12; stroke-width: 1 }
  .ruling { stroke: #c48a12; stroke-width: 0.5; stroke-opacity: 0.55 }
  .cut { stroke: #c8321e; stroke-width: 2.4 }
  .behind { stroke-width: 1.3; stroke-dasharray: 4 4 }
  .crossing { fill: #c8321e }
  .cap { stroke: #c8321e; stroke-width: 1.8 }
  .guide { stroke: #c8321e; stroke-width: 0.9; stroke-dasharray: 0.5 3 }
</style>
