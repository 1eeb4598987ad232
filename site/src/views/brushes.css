.brushes { position: sticky; top: 0; z-index: 1; display: flex; flex-wrap: wrap; align-items: center; gap: 6px; padding: 8px 12px; background: var(--card); box-shadow: 0 1px var(--border) }

.brush { flex: none; gap: 6px; padding-inline: 6px 10px; border: 1px solid transparent; border-radius: 9px; background: none; box-shadow: none; color: var(--foreground) }
.brush:hover { background: var(--secondary) }

.brush[aria-pressed="true"] {
  border-color: var(--paint);
  background: color-mix(in oklab, var(--paint) 16%, var(--card));
  box-shadow: 0 0 0 1px var(--paint);
}

.project-name { max-width: 10rem; overflow: hidden; text-overflow: ellipsis; white-space: nowrap }
.splitting { flex: none; margin-inline-start: auto; white-space: nowrap }

@media (width < 800px) {
  .brushes { gap: 2px; padding-inline: 6px }
  .brush { padding-inline: 5px }
  .brush:not([aria-pressed="true"]) .project-name { display: none }
}

@media print {
  .brushes { display: none }
}
