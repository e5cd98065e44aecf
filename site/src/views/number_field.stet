// A field for a whole number, which says what's allowed when it refuses an entry. Outside a form,
// a plain field only says "This isn't valid", whatever message its type has.
import editing { Draft }
import widgets/toasts

pub view NumberField(label: Str, number: Int, most: Int, on.enter: Int, ...input) {
  var draft = Draft.of(number)
  var is_typing = false

  // Another tab's change mustn't replace what's being typed.
  task follow_number {
    run while not @is_typing
    restart on number

    @draft.set(number)
  }

  fn finish() {
    if @draft.value() is some(entered) and 0 <= entered <= most {
      on.enter(entered)
    } else {
      toasts.show("{label}: Enter a whole number from 0 to {most.with_commas()}.", kind: :error)
    }

    // The field goes back to the number, and follows that if the entry has changed it.
    @draft.set(number)
    @is_typing = false
  }

  <input
    inputmode="numeric"
    aria-label={label}
    value={edit @draft}
    on.input={@is_typing = true}
    on.change={finish()}
    on.blur={@is_typing = false}
    ...
  />
}
