// The line under a field, whose `aria-describedby` is `id`. A problem takes the place of the hint.
pub view FieldNote(id: HtmlName, problem: Text?, hint: Str = "") {
  <small id={id} class.problem={problem is not none} aria-live="polite">{problem else hint}</small>
}
