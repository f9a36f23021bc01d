import ../desk

// A labeled slider, with `shown` as its reading. It reports every value on the way.
pub view Slider(label: Str, number: Int, shown: Str, on.slide: Int, ...input) {
  <label class="slider">
    <span>{label}</span>
    <output>{shown}</output>
    <input
      type="range"
      aria-label={label}
      aria-valuetext={shown}
      value={number}
      on.input={on.slide(value)}
      on.change={desk.end_slide()}
      ...
    />
  </label>
}
