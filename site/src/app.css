.room {
  display: grid;
  grid-template:
    "title stage notes" auto
    "workbox stage notes" 1fr
    / 17rem minmax(0, max(30rem, 100dvh - 11rem)) 18.5rem;
  justify-content: center;
  gap: 1rem clamp(1.5rem, 2.4vw, 4rem);
  min-height: 100dvh;
  padding: 1.25rem 1.5rem;
  overflow-x: clip;
  transition: --glow 0.6s, background-color 0.6s;
  color: var(--foreground);
  background: radial-gradient(circle at 50% 42%, var(--glow), transparent 65%) var(--background);
}

header { grid-area: title; }
h1 { margin: 0; font-size: 2.1rem; font-style: italic; font-weight: 500; line-height: 1.05; }
header p { margin: 0.5rem 0 0; color: var(--muted-foreground); }

.stage { grid-area: stage; min-width: 0; }
.skeins { grid-area: workbox; min-width: 0; }
.notes {
  grid-area: notes;
  display: flex;
  flex-direction: column;
  gap: 0.8rem;
  min-width: 0;
  max-height: max(38rem, 100dvh - 2.5rem);
}

.notes :global(h2) { margin: 0; font-size: 1.45rem; font-style: italic; font-weight: 500; }
.notes :global([role="tablist"]) { flex: none; }

@media (height < 47rem) {
  h1 { font-size: 1.65rem; }
}

/* With no room at the sides, everything goes under the hoop. */
@media (width < 68rem) {
  .room {
    grid-template: "title" "stage" "workbox" "notes" 1fr / minmax(0, 38rem);
    gap: 0.9rem;
    padding: 0.75rem 0.75rem 2rem;
  }

  .room.dark { grid-template-areas: "title" "stage" "notes" "workbox"; }
  h1 { font-size: 1.75rem; }
  header p { margin-top: 0.2rem; }
  .notes { max-height: none; margin-top: 0.5rem; }
}

/* A window that's narrow but wider than it's tall has room on one side. */
@media (44rem <= width < 68rem) and (orientation: landscape) {
  .room {
    grid-template:
      "stage title"
      "stage workbox"
      "stage notes" 1fr
      / minmax(0, max(19rem, 100dvh - 9rem)) 21rem;
    column-gap: 2rem;
    padding-bottom: 0.75rem;
  }

  .room.dark { grid-template-areas: "stage title" "stage notes" "stage workbox"; }

  .stage {
    position: sticky;
    top: 0.75rem;
    align-self: start;
    display: flex;
    flex-direction: column;
    max-height: calc(100dvh - 1.5rem);
  }
}

/* On a phone that's held sideways, the buttons go beside the hoop, so that it can be larger. */
@media (width < 68rem) and (height < 32rem) and (aspect-ratio > 3 / 2) {
  .room {
    --side: clamp(14rem, 40vw, 21rem);
    grid-template:
      "stage title"
      "stage workbox"
      "stage notes" 1fr
      / minmax(0, max(24rem, 100dvh + 4rem)) var(--side);
    column-gap: 1rem;
    padding-block: 0.5rem;
  }

  .room.dark { grid-template-areas: "stage title" "stage notes" "stage workbox"; }
  .room :global(.toasts) { max-width: calc(var(--side) - 0.25rem); }

  .stage {
    position: sticky;
    top: 0.5rem;
    display: grid;
    grid-template: "toolbar stand" minmax(0, 1fr) "remark remark" auto / 7rem minmax(0, 1fr);
    column-gap: 0.5rem;
    height: calc(100dvh - 1rem);
    max-height: none;
  }
}
