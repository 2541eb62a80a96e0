:global(#seasons) { --column-gap: 0.7%; }
