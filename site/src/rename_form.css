.affected { max-height: 14rem; margin-block: 0.5rem 0; padding: 0; overflow-y: auto; list-style: none }
form :global(:is(.field-error, .form-error)) { overflow-wrap: anywhere }
.join { display: grid; gap: 0.375rem }
.join :is(p, ul) { margin: 0 }
.join ul { max-height: 8rem; padding-inline-start: 1.25rem; overflow-y: auto; overflow-wrap: anywhere }
