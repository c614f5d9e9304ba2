.room {
  display: grid;
  justify-content: center;
  min-height: 100dvh;
  overflow-x: clip;
  transition: --glow 0.6s, background-color 0.6s;
  color: var(--foreground);
  background: radial-gradient(circle at 50% 42%, var(--glow), transparent 65%) var(--background);
}

header { grid-area: title; }
h1 { margin: 0; font-style: italic; font-weight: 500; line-height: 1.05; }
header p { margin: 0; color: var(--muted-foreground); }

.stage { grid-area: stage; min-width: 0; }
.skeins { grid-area: workbox; min-width: 0; }
.notes { grid-area: notes; display: flex; flex-direction: column; gap: 0.8rem; min-width: 0; }
.notes :global(h2) { margin: 0; font-size: 1.45rem; font-style: italic; font-weight: 500; }
.notes :global([role="tablist"]) { flex: none; }

/* A window has just one of four layouts, and all that places the stage's parts in them is here.

   Wide             It's 68rem wide or more. The other three are narrower.
   Sideways phone   It's under 32rem tall and half as wide again, however narrow that is.
   Sideways tablet  It's otherwise wider than it's tall, and has the 44rem that two columns need.
   Upright          It's anything else. */

/* Wide: the hoop has a column on each side. */
@media (width >= 68rem) {
  .room {
    grid-template:
      "title stage notes" auto
      "workbox stage notes" 1fr
      / 17rem minmax(0, max(30rem, 100dvh - 11rem)) 18.5rem;
    gap: 1rem clamp(1.5rem, 2.4vw, 4rem);
    padding: 1.25rem 1.5rem;
  }

  h1 { font-size: 2.1rem; }
  header p { margin-top: 0.5rem; }
  .notes { max-height: max(38rem, 100dvh - 2.5rem); }

  @media (height < 47rem) {
    h1 { font-size: 1.65rem; }
  }
}

@media (width < 68rem) {
  .room { row-gap: 0.9rem; padding-inline: 0.75rem; }
  h1 { font-size: 1.75rem; }
  header p { margin-top: 0.2rem; }
  .notes { margin-top: 0.5rem; }

  /* Upright: everything goes under the hoop. */
  @media ((width < 44rem) or (orientation: portrait))
    and (not ((height < 32rem) and (aspect-ratio > 3 / 2))) {
    .room {
      grid-template: "title" "stage" "workbox" "notes" 1fr / minmax(0, 38rem);
      padding-block: 0.75rem 2rem;
    }

    .room.dark { grid-template-areas: "title" "stage" "notes" "workbox"; }
  }

  /* Both sideways layouts: the stage stays in view while the other column scrolls, so the hoop takes
     what room its message and buttons leave. */
  @media (width >= 44rem) and (orientation: landscape),
    (height < 32rem) and (aspect-ratio > 3 / 2) {
    .room {
      grid-template-areas: "stage title" "stage workbox" "stage notes";
      grid-template-rows: auto auto 1fr;
    }

    .room.dark { grid-template-areas: "stage title" "stage notes" "stage workbox"; }
    .stage { position: sticky; align-self: start; }
    .stage :global(.stand) { container-type: size; display: grid; place-content: center; min-height: 0; }
    .stage :global(.hoop) { width: 100cqmin; }
  }

  /* Sideways tablet: the message and the buttons are under the hoop. */
  @media (width >= 44rem) and (orientation: landscape)
    and (not ((height < 32rem) and (aspect-ratio > 3 / 2))) {
    .room {
      grid-template-columns: minmax(0, max(19rem, 100dvh - 9rem)) 21rem;
      column-gap: 2rem;
      padding-block: 0.75rem;
    }

    .stage { top: 0.75rem; display: flex; flex-direction: column; max-height: calc(100dvh - 1.5rem); }
    .stage :global(.stand) { aspect-ratio: 1; }
    .stage :global(.remark) { flex: none; }
  }

  /* Sideways phone: the buttons go beside the hoop, so that it can be larger. */
  @media (height < 32rem) and (aspect-ratio > 3 / 2) {
    .room {
      --side: clamp(14rem, 40vw, 21rem);
      grid-template-columns: minmax(0, max(24rem, 100dvh + 4rem)) var(--side);
      column-gap: 1rem;
      padding-block: 0.5rem;
    }

    .room :global(.toasts) { max-width: calc(var(--side) - 0.25rem); }

    .stage {
      top: 0.5rem;
      display: grid;
      grid-template: "toolbar stand" minmax(0, 1fr) "remark remark" auto / 7rem minmax(0, 1fr);
      column-gap: 0.5rem;
      height: calc(100dvh - 1rem);
    }

    .stage :global(.stand) { grid-area: stand; }

    /* The message has room for three lines, so that a long one doesn't move the knots. */
    .stage :global(.remark) { grid-area: remark; margin-bottom: 0; font-size: 0.9rem; line-height: 1rem; }

    /* The buttons leave room below them for Rethread's menu. */
    .stage :global(.toolbar) { grid-area: toolbar; align-content: start; padding-top: 0.75rem; }
    .stage :global(.toolbar > button:not(.icon)) { width: 100%; padding-inline: 0.25rem; }
    .stage :global(.toolbar > button:not(.icon) svg) { display: none; }
  }
}
