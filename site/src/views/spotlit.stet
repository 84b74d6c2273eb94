import ../desk
import ../rules/web { Id }

// While the pointer or the focus is on this, the board picks out the characters that it's about.
pub view Spotlit(ids: List<Id>, children: view(), ...div) {
  <div
    on.pointerenter={desk.light(ids)}
    on.pointerleave={desk.end_spotlight()}
    on.focusin={desk.light(ids)}
    on.focusout={desk.end_spotlight()}
    ...
  >
    children()
  </div>
}
