.notices { display: grid; flex: none; gap: 0.4rem; max-height: 30dvh; margin: 0 1rem 0.75rem; overflow-y: auto }
.alert { display: flex; flex-wrap: wrap; align-items: center; gap: 0.4rem 0.5rem; padding-block: 0.45rem }
p { flex: 1 1 16rem }

@media (max-width: 56rem) {
  .notices { max-height: none; margin-inline: 0.5rem }
}
