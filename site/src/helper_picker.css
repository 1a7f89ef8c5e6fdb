.people-picker { display: grid; grid-template-columns: minmax(0, 1fr); gap: 0.35rem }
.people-picker fieldset { display: contents }

/* A department's count comes last, and would be cut off on a phone. */
.people-picker :global([role=option]) { white-space: normal; overflow-wrap: anywhere; padding-block: 0.25rem }

/* MultiSelect tells a screen reader "Added" of whatever is picked, even a refused department. */
.people-picker:has(> .danger) :global([role=status]) { display: none }

/* A refusal is scrolled clear of a phone's bottom bar. */
.danger { scroll-margin-bottom: 5rem }
