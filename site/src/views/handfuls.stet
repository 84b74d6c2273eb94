// A large cast has hundreds of scenes and twists, so their cards are dealt out a few at a time.
pub const handful = 8

// `cards` is told how many of the total to draw. `more` labels the button that deals another
// handful.
pub view Handfuls(total: Size, at_first: Size, more: Str, cards: view(Size)) {
  var shown: Size = at_first

  cards(@shown)
  if total > @shown {
    <button on.click={@shown += handful}>"{more} ({total - @shown} left)"</button>
  }
}
