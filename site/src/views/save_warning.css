/* It stays in sight under the page's bar, since a save can fail far down a screen. */
.unsaved {
  position: sticky;
  top: calc(13 * var(--spacing));
  z-index: 5;
  display: flex;
  flex-wrap: wrap;
  align-items: center;
  justify-content: center;
  gap: 0.5rem 1.5rem;
  border-radius: 0;
}
.unsaved p { max-width: none; margin: 0; }

@media print { .unsaved { display: none; } }
