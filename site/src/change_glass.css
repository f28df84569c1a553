/* A refusal may name 50 panes. */
form :global(.form-error) { max-height: 10rem; overflow: auto; overflow-wrap: anywhere }
