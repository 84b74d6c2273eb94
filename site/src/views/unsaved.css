/* It stays in sight however the page is scrolled, and doesn't move the board. */
.alert {
  position: fixed;
  z-index: 2;
  inset: auto 1rem 1rem;
  display: flex;
  align-items: center;
  gap: 0.75rem;
  width: fit-content;
  margin-inline: auto;
  padding-block: 0.45rem;
  box-shadow: 0 2px 9px rgb(40 25 10 / 0.3);
}
