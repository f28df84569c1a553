/* It stays in view, however long the list is. */
form.batch {
  position: sticky; bottom: 0; z-index: 3; gap: .5rem; max-width: none; padding-block: .75rem;
  border-top: 1.5px solid var(--ink); background: var(--background);
  box-shadow: .75rem 0 var(--background), -.75rem 0 var(--background);
}
input { scroll-margin-bottom: 11rem }
.changed { display: flex; flex-flow: row wrap; gap: .5rem 1rem; align-items: center; justify-content: space-between }
.changed span, .batch :global(.form-error) { max-height: 6rem; overflow: auto; overflow-wrap: anywhere }

/* On a phone, the nav is along the bottom too. */
@media (max-width: 48rem) { form.batch { bottom: calc(3.5rem + env(safe-area-inset-bottom)) } }

@media print { .eyebrow, button, form.batch { display: none } }
