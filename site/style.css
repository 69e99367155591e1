@import "stet/look";

@palette { color: #e9b872; gray: warm }

canvas { width: 100%; height: 520px }
