<style>
  text { font: 15px Georgia, serif; fill: #33291f }
  .title { font-size: 30px }
  .verdict { font-size: 19px }
  .caption { text-anchor: middle; font-style: italic; fill: #75685a }
  .paper { fill: #faf6ee }
  .clay { fill: #a9a095 }
  .shadow { fill: #1d1830; fill-opacity: 0.028 }
  .barely-sloped { fill: url(#hatch) }
  .trapped { fill: #e8192f; fill-opacity: 0.82; stroke: #e8192f; stroke-width: 1 }
  .edge { fill: none; stroke: #33291f; stroke-width: 1.2 }
  .halo { fill: none; stroke: #fffdf7; stroke-width: 3.6 }
  .dividing { fill: none; stroke: #1f1812; stroke-width: 1.5 }
  .hidden { stroke: #d40f25; stroke-width: 2 }
  .badge circle { stroke: #33291f }
  .badge text { font: bold 12px sans-serif; text-anchor: middle }
  path { stroke-linecap: round; stroke-linejoin: round }
</style>
