// A scene prompt, with the ways to get another and to copy it. `children` begins the row of
// buttons.
import icons { Icon }
import widgets/toasts

pub view Prompt(text: Str, about: Str, children: view(), on.another) {
  <p class="prompt">{text}</p>
  <footer>
    <div>children()</div>
    <button class="ghost small" aria-label="Another prompt: {about}" on.click={on.another()}>
      <Icon name={icons.shuffle}/>"Another"
    </button>
    <button class="ghost small" aria-label="Copy the prompt: {about}" on.click={copy_prompt(text)}>
      <Icon name={icons.clipboard}/>"Copy"
    </button>
  </footer>
}

action copy_prompt(prompt: Text) {
  skip if running

  if await Clipboard.write(prompt) {
    toasts.show("The prompt is copied.")
  } else {
    toasts.show("This browser wouldn’t copy it.", kind: :error)
  }
}
