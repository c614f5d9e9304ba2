.room {
  display: grid;
  grid-template:
    "title stage notes" auto
    "workbox stage notes" 1fr
    / 17rem minmax(0, max(30rem, 100dvh - 11rem)) 18.5rem;
  justify-content: center;
  gap: 1rem clamp(1.5rem, 2.4vw, 4rem);
  min-height: 100dvh;
  padding: 1.25rem 1.5rem;
  color: var(--foreground);
  background: radial-gradient(circle at 50% 42%, var(--glow), transparent 65%) var(--background);
}

header { grid-area: title; }
h1 { margin: 0; font-size: 2.1rem; font-style: italic; font-weight: 500; line-height: 1.05; }
header p { margin: 0.5rem 0 0; color: var(--muted-foreground); }

.stage { grid-area: stage; min-width: 0; }
.skeins { grid-area: workbox; min-width: 0; }
.hoop { position: relative; margin-top: 3%; }

.remark {
  display: grid;
  place-items: center;
  min-height: 3rem;
  margin: 0.25rem 0;
  font: italic 1.08rem / 1.3 var(--font-heading);
  text-align: center;
}
