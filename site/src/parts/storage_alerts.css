/* It stays in sight, just under the top bar. */
.unstored { position: sticky; top: 3.25rem; z-index: 2; justify-content: center; border-radius: 0 }
:global(h1) + .alert { margin-top: 1rem }

@media print {
  .unstored { display: none }
}
