.embroidery { fill: none; stroke-linecap: round; stroke-width: 3.7; }

.shade-pale { --floss: var(--pale); }
.shade-middling { --floss: var(--middling); }
.shade-dark { --floss: var(--dark); }

.shadow { stroke: #3b241030; stroke-width: 5; translate: 0.4px 1.6px; }
.under { stroke: color-mix(in oklab, var(--floss), black 10%); }
.over { stroke: color-mix(in oklab, var(--floss), white 5%); }

.swatch .embroidery { stroke-width: 5; }

.swatch {
  flex: none;
  width: var(--swatch, 2.75rem);
  height: auto;
  border-radius: 0.4rem;
  background: #faf5e7;
}
