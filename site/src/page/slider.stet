// A slider, between its caption and the figure that it's set to.

// `spoken` is its name for a screen reader, if the caption doesn't say enough.
pub view Slider(
  caption: Str,
  spoken: Str? = none,
  least: Int,
  most: Int,
  step: Int = 1,
  setting: Int,
  figure: Str,
  on.slide: Int,
  ...label,
) {
  <label ...>
    {caption}
    <input
      type="range"
      aria-label={spoken else caption}
      min={least}
      max={most}
      step={step}
      value={setting}
      on.input={on.slide(value)}
    />
    <span>{figure}</span>
  </label>
}
