@import "stet/look";

@palette { color: #c8356f; gray: warm }

canvas.floor { display: block; width: 100%; height: 100dvh; touch-action: none }
