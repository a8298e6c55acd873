// Two buttons to choose between, of which neither is pressed while `is_first` is none. Left stays
// on the left, whichever way the page's language is read.
pub view Either(label: Str, first: Str, second: Str, is_first: Bool?, on.choose: Bool, ...div) {
  <div class="segmented" role="group" aria-label={label} dir="ltr" ...>
    <button type="button" aria-pressed={is_first == true} on.click={on.choose(true)}>
      {first}
    </button>
    <button type="button" aria-pressed={is_first == false} on.click={on.choose(false)}>
      {second}
    </button>
  </div>
}
