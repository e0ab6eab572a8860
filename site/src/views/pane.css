canvas { display: block; width: 100%; height: 100%; cursor: crosshair; touch-action: none }
canvas.movable { cursor: grab }
