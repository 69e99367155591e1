// A row of buttons, of which at most one is pressed.

// `face` is what a button shows. Where that won't do for a screen reader, `spoken` has a name for
// each item in turn.
pub view Choices<T: Equal + Owned + Copy>(
  items: [T],
  chosen: T?,
  on.choose: T,
  face: view(T),
  spoken: [Text] = [],
  ...div,
) {
  <div ...>
    for index, item in items key index {
      <button
        aria-label={spoken.get(index)}
        aria-pressed={chosen == item}
        on.click={on.choose(item)}
      >
        face(item)
      </button>
    }
  </div>
}
