.seal { display: inline-block; width: 1.15em; height: 1.15em; margin-left: 0.15em; vertical-align: -0.22em; }
.wax { fill: #c2303f; stroke: #c2303f; stroke-width: 4; stroke-linecap: round; stroke-dasharray: 0 5.236; }
.stamp { fill: none; stroke: #ffe7ab; stroke-width: 0.9; }
.arch { stroke-width: 2; }
