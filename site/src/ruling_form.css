.ticks label, form :global(:is(.field-error, .form-error)) { overflow-wrap: anywhere }
.ticks :global(.ruling) { margin-block: 0; padding-inline-start: 1.5rem; font-size: 0.8125rem }
