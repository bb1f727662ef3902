<style>
  .open { fill: url(#ripples) }
  .open-halo { fill: none; stroke: #fffdf7; stroke-width: 4.6 }
  .open-rim { fill: none; stroke: #1346c4; stroke-width: 2.2 }
</style>
<pattern id='ripples' width='12' height='7' patternUnits='userSpaceOnUse'>
<rect width='12' height='7' fill='#1c2547'/>
<path d='M0,3.5q3,-3 6,0t6,0' fill='none' stroke='#e9edf8' stroke-width='0.8'/>
</pattern>
