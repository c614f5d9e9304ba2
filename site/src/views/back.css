.reverse { stroke: var(--middling); stroke-width: 4; stroke-linecap: round; opacity: 0.26; }
