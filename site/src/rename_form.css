.affected { max-height: 14rem; margin-block: 0.5rem 0; padding: 0; overflow-y: auto; list-style: none }
form :global(:is(.field-error, .form-error)) { overflow-wrap: anywhere }
